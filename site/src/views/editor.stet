// The pane where statements are typed.
import ../source

pub view Editor() {
  <section class="editor" aria-label="Input"><source.Field/></section>
}
