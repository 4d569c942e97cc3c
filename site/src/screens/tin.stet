// One customer's tin.
import ../forms/editor
import ../layout { Layout }
import ../parts/journey { Journey }
import ../parts/lid_art { Code }
import ../parts/status { StatusBadge }
import ../rules/records { CustomerId }
import ../rules/repaint { Repaint }
import ../state
import ../words

view TinScreen(id: Int) at "/tins/{id}" in Layout {
  live found = state.day.tin(CustomerId(id))

  if @found is some(tin) {
    customer = tin.customer
    <title>{customer.name}</title>
    <header>
      <hgroup>
        <h1>{customer.name}</h1>
        <p>
          "From {words.door_name(state.book, customer.home)} to {words.door_name(state.book, customer.office)}"
        </p>
      </hgroup>
      <button on.click={state.make(:pause(tin.id, not customer.is_paused))}>
        if customer.is_paused { "Resume" } else { "Pause" }
      </button>
      <button on.click={editor.open(:customer(tin.id))}>"Move or rename"</button>
    </header>
    if repaint.repaint_for(tin) is some(job) { <PaintNotice job={job}/> }
    <Journey day={state.day} tin={tin}>
      <p><StatusBadge status={tin.status}/></p>
    </Journey>
  } else {
    <title>"No such tin"</title>
    <h1>"That tin isn't in the book"</h1>
    <p><a href="/tins">"See all the tins"</a></p>
  }
}

view PaintNotice(job: Repaint) {
  <div class="alert warning row">
    <span>
      if job.was is some(was) {
        "The lid still says " <Code lid={was} lit={job.slots()}/>
      } else {
        "The lid hasn't been painted yet."
      }
    </span>
    <button class="small end" on.click={state.make(:paint([job]))}>"It's painted now"</button>
  </div>
}
