import widgets/tooltips
import ./caption { Caption }
import ./controls { Controls }
import ./fleet/fleet { Fleet }
import ./ledger/ledger_pages { LedgerPages }
import ./ledger/scoreboard { Scoreboard }
import ./map/lake_map { LakeMap }

view Page() {
  <div class="page">
    <header class="masthead">
      <hgroup>
        <h1>"Market Rounds by Canoe"</h1>
        <p>"Keep fish, firewood and flour moving through Sinvié, a town on stilts."</p>
      </hgroup>
    </header>
    <main class="desk">
      <div class="water">
        <Controls/>
        <div class="stage"><LakeMap/><Caption/></div>
        <Scoreboard/>
        <LedgerPages/>
      </div>
      <Fleet/>
    </main>
    <tooltips.Tooltips/>
  </div>
}
