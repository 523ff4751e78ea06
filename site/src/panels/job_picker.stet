// The row of jobs, each with a sketch of its shape and a tick once any of its walls has passed.
import icons { Icon }
import ../rules/jobs { Job }
import ../state/workshop

table sketch_of(job: Job) -> Str {
  :stub           => "M4 2V9Q4 14 9 14H28"
  :offset         => "M2 13H10L19 4H30"
  :back_to_back   => "M5 15V7Q5 2 10 2H22Q27 2 27 7V13"
  :saddle         => "M1 12H8L16 5L24 12H31"
  :wide_saddle    => "M1 12H6L12 5H20L26 12H31"
  :kick           => "M3 1V6Q3 10 8 10L16 15H30"
  :rolling_offset => "M2 15L11 13L17 4L30 1"
  :home_run       => "M2 2V10Q2 14 6 14H11L16 9L21 14H26Q30 14 30 10V4"
}

pub view JobPicker(on.pick: Job) {
  <nav aria-label="Jobs">
    for job in Job.all {
      has_passed = workshop.progress.has_passed(job)
      <button
        class="ghost"
        aria-label={if has_passed { "{job.title}, passed" } else { job.title }}
        aria-current={job == workshop.job}
        data-tip="{job.number()}. {job.title}"
        on.click={on.pick(job)}
      >
        <svg class="sketch" viewBox="0 0 32 16" aria-hidden="true"><path d={sketch_of(job)}/></svg>
        if has_passed { <span class="tick"><Icon name={icons.check}/></span> }
      </button>
    }
  </nav>
}

pub view Tally() {
  passed = Job.all.count(job => workshop.progress.has_passed(job))
  unaided = workshop.progress.unaided_count().with_noun("wall", "walls")

  <p class="hint tally">
    "{passed} of {Job.all.size} jobs passed · {unaided} unaided · "
    <span>"{workshop.progress.scrapped.with_noun("stick", "sticks")} scrapped"</span>
  </p>
}
