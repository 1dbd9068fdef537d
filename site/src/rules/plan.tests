import ./panel { Panel, Shape, pieces_of }
import ./samples { speck }
import ./search { lay_out }

test "a piece that only a flaw kept out is placed when the flaw is taken away" {
  skirts = Panel { name: "Skirt", shape: Shape { length: 100, width: 50, hem: 0 }, quantity: 2 }
  plan = Plan(lay_out(Cloth { length: 200, width: 50 }, [speck(1, 150, across: 20)], pieces_of([
    skirts,
  ])))
  expect (plan.bolt.used(), plan.top_up.used()) == (100, 100)
  sound = on_sound_cloth(plan)
  expect (sound.bolt.used(), sound.top_up.used()) == (200, 0)
}

test "the new cloth holds the longest pieces at the most wasteful repeat" {
  bolt = Cloth { length: 1, width: 400, along: Repeat { step: 19_999, first: 20_000 } }
  drops = Panel { name: "Drop", shape: Shape { length: 20_000, width: 400, hem: 0 }, quantity: 200 }
  top_up = Plan(lay_out(bolt, [], pieces_of([drops]))).top_up
  expect top_up.missing.is_empty() and top_up.used() == 199 * 39_998 + 20_000
}
