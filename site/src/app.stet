import widgets/toasts
import widgets/tooltips
import ./caption { Caption }
import ./controls { Controls }
import ./fleet/fleet { Fleet }
import ./ledger/ledger_pages { LedgerPages }
import ./ledger/scoreboard { Scoreboard }
import ./map/lake_map { LakeMap }
import ./masthead { Masthead }

view Page() {
  <div class="page">
    <Masthead/>
    <main class="desk">
      <div class="water">
        <Controls/>
        <div class="stage"><LakeMap/><Caption/></div>
        <Scoreboard/>
        <LedgerPages/>
      </div>
      <Fleet/>
    </main>
    <tooltips.Tooltips/>
    <toasts.ToastList/>
  </div>
}
