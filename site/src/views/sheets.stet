// The tabs under the cutting table, in the order that the work is done.
import widgets/tabs
import ./claim_sheet { ClaimSheet }
import ./cloth_form { ClothForm }
import ./cutting_list { CuttingList }
import ./flaw_list { FlawList }
import ./measure { RefusalsElsewhere }
import ./panel_list { PanelList }

pub table Sheet | label: Str {
  cloth         | "Cloth"
  flaws         | "Flaws"
  panels        | "Panels"
  cuts          | "Cutting list"
  letter        | "Claim"
}

var current = Sheet.flaws

pub fn show(sheet: Sheet) { @current = sheet }

pub view Sheets() {
  <tabs.Tabs
    id="sheets"
    aria-label="Details"
    items={Sheet.all}
    selected={@current}
    on.select={show(value)}
  >
    view label(sheet) { {sheet.label} }
  </tabs.Tabs>
  <RefusalsElsewhere/>
  <tabs.Panel id="sheets" class="sheet">
    match @current {
      :cloth => <ClothForm/>
      :flaws => <FlawList/>
      :panels => <PanelList/>
      :cuts => <CuttingList/>
      :letter => <ClaimSheet/>
    }
  </tabs.Panel>
}
