// The page's frame: statements on one side, and the sheet on the other.
import extra/panes { Pane, Panes }
import widgets/tooltips
import ./views/editor { Editor }
import ./views/sheet { Sheet }

const layout = [
  Pane { label: "Statements", size: 490, least: 260, collapses: true },
  Pane { label: "Sheet", least: 420 },
]

view Page() {
  <div class="app">
    <header class="top-bar"><h1>"Bridge Beam Check Sheet"</h1></header>
    <main>
      <Panes panes={layout}>
        view pane(index) {
          if index == 0 { <Editor/> } else { <div class="desk"><Sheet/></div> }
        }
      </Panes>
    </main>
    <tooltips.Tooltips/>
  </div>
}
