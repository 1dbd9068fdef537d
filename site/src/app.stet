// Flaws Along the Bolt: plans costume panels around the flaws in a length of cloth.
import widgets/toasts
import ./views/cutting_table { CuttingTable }
import ./views/sheets { Sheets }
import ./views/toolbar { Toolbar }
import ./views/verdict { Verdict }

view Page() {
  <main>
    <header class="masthead">
      <hgroup>
        <h1>"Flaws Along the Bolt"</h1>
        <p>"Pin the flaws, see which panels can still be cut, and claim the rest from the mill."</p>
      </hgroup>
      <Toolbar/>
    </header>
    <Verdict/>
    <CuttingTable/>
    <Sheets/>
    <toasts.ToastList/>
  </main>
}
