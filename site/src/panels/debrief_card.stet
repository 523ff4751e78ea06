// The card that names the first mark or bend responsible.
import icons { Icon }
import ../rules/advice
import ../rules/repair
import ../rules/trial { Debrief }
import ../state/workshop

pub view DebriefCard(debrief: Debrief, on.restart) {
  live told = advice.of(debrief, workshop.pipe)
  live sound_count = repair.shared_count(workshop.pipe.bends, debrief.repair.pipe.bends)

  // A pipe that only needs another bend or a cut isn't scrap yet.
  live is_spoiled =
    debrief.fault.blamed() is not none or debrief.repair.pipe.length > workshop.pipe.length

  <section class="tool debrief">
    <h3><Icon name={icons.hard_hat}/>"Debrief"</h3>
    <p class="headline">{@told.headline}</p>
    for i, detail in @told.details key i { <p>{detail}</p> }
    if @is_spoiled {
      <button on.click={if await workshop.scrap(keeping: @sound_count) { await on.restart() }}>
        <Icon name={icons.trash_2}/>
        if @sound_count == 0 { "Start a new stick" } else { "New stick, with the good bends" }
      </button>
    }
  </section>
}
