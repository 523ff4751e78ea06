// The card that names the first mark or bend responsible.
import icons { Icon }
import ../rules/advice
import ../rules/likeness
import ../rules/trial { Debrief }
import ../state/workshop

pub view DebriefCard(debrief: Debrief, on.restart) {
  live told = advice.of(debrief, workshop.pipe)
  live sound_count = likeness.shared_count(workshop.pipe.bends, debrief.repair.pipe.bends)

  task count_as_help { workshop.record_help() }

  <section class="tool debrief">
    <h3><Icon name={icons.hard_hat}/>"Debrief"</h3>
    if debrief.remedy is :saw(length) {
      <p class="kept">"This pipe can be kept."</p>
      <p>"{advice.order_to_cut(workshop.pipe, length)} It then passes just as it's bent."</p>
      <h4>"Next time"</h4>
    }
    <p class="headline">{@told.headline}</p>
    for i, detail in @told.details key i { <p>{detail}</p> }
    if debrief.remedy == :new_stick {
      <button on.click={if await workshop.scrap(keeping: @sound_count) { await on.restart() }}>
        <Icon name={icons.trash_2}/>
        if @sound_count == 0 { "Start a new stick" } else { "New stick, with the good bends" }
      </button>
    }
  </section>
}
