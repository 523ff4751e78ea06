import icons { Icon }
import widgets/dialog
import widgets/shortcuts
import widgets/tabs
import widgets/toasts
import widgets/tooltips
import ./panels/bench { Bench }
import ./panels/fit { Fit }
import ./panels/help { Help, Shortcut }
import ./panels/job_picker { JobPicker, Tally }
import ./panels/measure { Measure }
import ./panels/wall_bar { WallBar }
import ./rules/progress { WallId }
import ./state/workshop

table Step | label: Str {
  measure  | "Measure"
  bend     | "Mark & bend"
  fit      | "Trial fit"
}

var step = Step.measure
var shows_help = false

// The stage starts over whenever a wall is opened, even if it's the one that was open.
var openings = 0

fn open(wall: WallId) {
  workshop.open(wall)
  @openings += 1
  @step = :measure
}

fn run(shortcut: Shortcut) {
  match shortcut {
    :measure => @step = :measure
    :bend => @step = :bend
    :fit => @step = :fit
    // The pipe is out of sight while the wall is being measured.
    :undo | :redo if @step == :measure => {}
    :undo => workshop.step_back()
    :redo => workshop.step_forward()
    :help => @shows_help = true
  }
}

view Page() {
  var listener = shortcuts.Listener()

  <div
    class="page dark"
    on.keydown={if @listener.press(event, help.commands) is some(shortcut) { run(shortcut) }}
  >
    <header class="masthead">
      <h1>"Conduit " <span>"Bending Bench"</span></h1>
      <Tally/>
      <JobPicker on.pick={open(workshop.wall_for(value))}/>
      <button class="ghost icon" aria-label="Help" on.click={@shows_help = true}>
        <Icon name={icons.circle_question_mark}/>
      </button>
    </header>
    <main>
      <div class="job-bar">
        <hgroup>
          <h2>"Job {workshop.job.number()}: {workshop.job.title}"</h2><p>{workshop.sheet.brief}</p>
        </hgroup>
        <tabs.Tabs
          id="steps"
          class="steps"
          aria-label="Steps"
          items={Step.all}
          selected={@step}
          on.select={@step = value}
        >
          view label(item) { {item.label} }
        </tabs.Tabs>
      </div>
      <WallBar on.open={open(value)}/>
      <tabs.Panel id="steps" class="stage" key={@openings}>
        match @step {
          :measure => <Measure on.done={@step = :bend}/>
          :bend => <Bench on.done={@step = :fit}/>
          :fit => <Fit on.back={@step = :bend} on.next={open(value)}/>
        }
      </tabs.Panel>
    </main>
    if @shows_help { <Help on.close={@shows_help = false}/> }
    <dialog.ConfirmDialog/>
    <toasts.ToastList/>
    <tooltips.Tooltips/>
  </div>
}
