import extra/zoomable { Zoomable }
import widgets/toasts
import widgets/tooltips
import ./caption { Caption }
import ./controls { Controls }
import ./damage { DamageNotice }
import ./fleet/fleet { Fleet }
import ./help { Help }
import ./house_card { HouseCard }
import ./ledger/ledger_pages { LedgerPages }
import ./ledger/scoreboard { Scoreboard }
import ./map/lake_map { LakeMap }
import ./masthead { Masthead }
import ./rules/town { Home }
import ./sharing { SharedPlan }

view Page() {
  var visiting: Home? = none

  <div class="page" on.keydown={help.press(event)}>
    <Masthead/>
    <main class="desk">
      <Controls/>
      <div class="stage">
        <Zoomable label="Map" most={3.0}><LakeMap on.open={@visiting = value}/></Zoomable>
        <Caption/>
      </div>
      <Scoreboard/>
      <Fleet/>
      <LedgerPages/>
    </main>
    if @visiting is some(home) { <HouseCard home={home} on.close={@visiting = none}/> }
    <Help/>
    <SharedPlan/>
    <DamageNotice/>
    <tooltips.Tooltips/>
    <toasts.ToastList/>
  </div>
}
