// The painter's list: each lid as it is, beside what it should be.
import icons { Icon }
import ../layout { Layout }
import ../parts/lid_art { Code, LidArt }
import ../rules/lid { Slot }
import ../rules/repaint { Repaint }
import ../state
import ../words

view RepaintScreen() at "/repaint" in Layout {
  // In this order, the lids on one home round come together.
  live jobs = state.repaints.sorted_by(job => job.now.code())
  live mark_count = @jobs.sum(job => job.slots().size)

  <title>"Lids to paint"</title>
  <header>
    <hgroup>
      <h1>"Lids to paint"</h1>
      if not @jobs.is_empty() {
        <p>
          "{@mark_count.with_noun("mark", "marks")} on {@jobs.size.with_noun("lid", "lids")}. Do these before the next round, or the sorters will go by the old paint."
        </p>
      }
    </hgroup>
    if not @jobs.is_empty() {
      <button class="no-print" on.click={Window.print()}>
        <Icon name={icons.printer}/>"Print"
      </button>
      <button class="primary no-print" on.click={state.make(:paint(@jobs))}>"All painted"</button>
    }
  </header>
  if @jobs.is_empty() {
    <div class="empty">
      <Icon name={icons.paintbrush}/>
      <p>
        "There's nothing to paint. Lids are listed here when a customer joins or moves, or rounds are divided or joined."
      </p>
    </div>
  }
  <ul class="cards" tabindex="-1">
    for job in @jobs { <Job job={job}/> }
  </ul>
}

view Job(job: Repaint) {
  customer = state.book.customers.get(job.id) else return
  lit: List<Slot> = if job.was is none { [] } else { job.slots() }

  <li class="card">
    <div>
      <h2><a href="/tins/{Int(job.id)}">{customer.name}</a></h2>
      <small class="muted">
        "At {words.door_name(state.book, customer.home)}"
        if customer.is_paused { ", and paused" }
      </small>
    </div>
    <div class="lids">
      <LidArt lid={job.was}/><Icon name={icons.arrow_right}/><LidArt lid={job.now} lit={lit}/>
    </div>
    <ul class="strokes">
      if job.was is some(was) {
        for slot in lit {
          <li>
            <span>{slot.label}</span>" "
            <span><del>{was.mark(slot)}</del>" → "<b>{job.now.mark(slot)}</b></span>
          </li>
        }
      } else {
        <li><span>"New lid"</span>" "<Code lid={job.now}/></li>
      }
    </ul>
    <button
      class="no-print"
      aria-label="Painted for {customer.name}"
      on.click={state.make(:paint([job]))}
    >
      <Icon name={icons.check}/>"Painted"
    </button>
  </li>
}
