import ./example { example_job }
import ./helpers { plans_for }
import ./letter { Letter }
import ./loss { Loss }

test "whichever number in a file is damaged, it's refused or can be pinned and claimed for" {
  set_time_limit(120s)
  number = each(-1, 0, 1, 400, 20_000, 1 << 56, Int.max_value())
  text = json.encode(example_job)
  var opened = 0
  for start in 1..text.size {
    if not (text[start - 1] == ':' and text[start].is_digit()) { continue }
    end = text.bytes.skip(start, ascii_set("0123456789."))
    file = Job.from_file("{text[..start]}{number}{text[end..]}") else continue
    opened += 1

    job = file.with_flaw(file.new_flaw(true))
    plans = plans_for(job)
    expect job.flaws.size == 6
    expect Letter(job, plans, Loss(plans), "1 March").flaws.last()?.contains("1 × 1 cm") == true
  }

  expect (opened > 0) == (0 <= number <= 20_000)
}
