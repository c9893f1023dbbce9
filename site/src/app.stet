// The page's frame: statements on one side, and the sheet on the other.
import extra/panes { Pane, Panes }
import widgets/dialog
import widgets/toasts
import widgets/tooltips
import ./viewing
import ./views/editor { Editor }
import ./views/sheet { Sheet }
import ./views/top_bar { TopBar }

const layout = [
  Pane { label: "Statements", size: 500, least: 260, collapses: true },
  Pane { label: "Sheet", least: 420 },
]

view Page() {
  <div class="app">
    <TopBar/>
    <div class="segmented sides" role="group" aria-label="Show">
      for side in viewing.Side.all {
        <button
          aria-label="Show the {side.label.lower_ascii()}"
          aria-pressed={viewing.side == side}
          on.click={viewing.turn_to(side)}
        >
          {side.label}
        </button>
      }
    </div>
    <main class="shows-{viewing.side.name}">
      <Panes panes={layout}>
        view pane(index) {
          if index == 0 { <Editor/> } else { <div class="desk"><Sheet/></div> }
        }
      </Panes>
    </main>
    <tooltips.Tooltips/>
    <toasts.ToastList/>
    <dialog.ConfirmDialog/>
  </div>
}
