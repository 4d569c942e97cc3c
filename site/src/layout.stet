// The frame round every screen.
import icons { Icon }
import router
import widgets/dialog
import widgets/shortcuts
import widgets/toasts
import widgets/tooltips
import ./forms/open_form { OpenForm }
import ./parts/unreadable_notice { UnreadableNotice }
import ./state

type Shortcut = undo | redo

const commands: List<shortcuts.Command<Shortcut>> = [
  shortcuts.Command { id: :undo, label: "Undo", keys: "mod+z" },
  shortcuts.Command { id: :redo, label: "Redo", keys: "mod+shift+z" },
]

pub view Layout(children: view()) {
  var listener = shortcuts.Listener()

  <div
    class="shell side"
    on.keydown={
      pressed = @listener.press(event, commands) else return
      match pressed {
        :undo => state.undo()
        :redo => state.redo()
      }
    }
  >
    <header>
      <a class="brand" href="/"><img src="/tin.svg" alt="" width="28" height="28"/>"Code Book"</a>
      <nav>
        <Section href="/"><Icon name={icons.sun}/>"Today"</Section>
        <Section href="/tins"><Icon name={icons.cylinder}/>"Tins"</Section>
        <Section href="/rounds"><Icon name={icons.route}/>"Rounds"</Section>
        <Section href="/stations"><Icon name={icons.train_front}/>"Stations"</Section>
        <Section href="/carriers"><Icon name={icons.bike}/>"Carriers"</Section>
        <Section href="/repaint">
          <Icon name={icons.paintbrush}/>"Paint"
          if not state.repaints.is_empty() {
            <span class="badge warning">"{state.repaints.size}"</span>
          }
        </Section>
        <Section href="/scheme"><Icon name={icons.book_open}/>"Scheme"</Section>
      </nav>
      <div class="row history">
        <button class="ghost" disabled={not state.can_undo} on.click={state.undo()}>
          <Icon name={icons.undo_2}/>"Undo"
        </button>
        <button class="ghost" disabled={not state.can_redo} on.click={state.redo()}>
          <Icon name={icons.redo_2}/>"Redo"
        </button>
      </div>
    </header>
    <main class="flow">
      if state.has_unreadable_text { <UnreadableNotice/> }
      children()
    </main>
    <OpenForm/>
    <dialog.ConfirmDialog/>
    <toasts.ToastList/>
    <tooltips.Tooltips/>
  </div>
}

view Section(href: Href, children: view()) {
  is_here = "/{router.segments().first() else ""}" == "{href}"

  <a href={href} aria-current={if is_here { "page" }}>
    children()
  </a>
}
