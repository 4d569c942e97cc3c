// The frame round every screen.
import icons { Icon }
import router

pub view Layout(children: view()) {
  <div class="shell side">
    <header>
      <a class="brand" href="/"><img src="/tin.svg" alt="" width="28" height="28"/>"Code Book"</a>
      <nav>
        <Section path="tins"><Icon name={icons.cylinder}/>"Tins"</Section>
      </nav>
    </header>
    <main class="flow">children()</main>
  </div>
}

view Section(path: Str, children: view()) {
  is_here = (router.segments().first() else "") == path

  <a href="/{path}" aria-current={if is_here { "page" }}>
    children()
  </a>
}
