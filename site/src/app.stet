import widgets/dialog
import widgets/tabs
import widgets/toasts
import widgets/tooltips
import ./panels/bench { Bench }
import ./panels/fit { Fit }
import ./panels/job_picker { JobPicker, Tally }
import ./panels/measure { Measure }
import ./rules/jobs { Job }
import ./state/setup
import ./state/workshop

table Step | label: Str {
  measure  | "Measure"
  bend     | "Mark & bend"
  fit      | "Trial fit"
}

var step = Step.measure

fn open(job: Job) {
  workshop.open(job)
  setup.reset()
  @step = :measure
}

view Page() {
  <div class="page dark">
    <header class="masthead">
      <h1>"Conduit " <span>"Bending Bench"</span></h1>
      <Tally/>
      <JobPicker on.pick={open(value)}/>
    </header>
    <main>
      <div class="job-bar">
        <hgroup>
          <h2>"Job {workshop.job.number()}: {workshop.job.title}"</h2><p>{workshop.sheet.brief}</p>
        </hgroup>
        <tabs.Tabs
          id="steps"
          class="steps"
          aria-label="Steps"
          items={Step.all}
          selected={@step}
          on.select={@step = value}
        >
          view label(item) { {item.label} }
        </tabs.Tabs>
      </div>
      <tabs.Panel id="steps" class="stage" key={workshop.job}>
        match @step {
          :measure => <Measure on.done={@step = :bend}/>
          :bend => <Bench on.done={@step = :fit}/>
          :fit => <Fit on.back={@step = :bend} on.next={open(value)}/>
        }
      </tabs.Panel>
    </main>
    <dialog.ConfirmDialog/>
    <toasts.ToastList/>
    <tooltips.Tooltips/>
  </div>
}
