import icons { Icon }
import time { Date }
import widgets/dialog
import widgets/shortcuts
import widgets/tabs
import widgets/toasts
import widgets/tooltips
import ./desk
import ./views/dispatch { Dispatch }
import ./views/hold_up { HoldUpDialog }
import ./views/job_dialog { JobDialog }
import ./views/job_sheets { JobSheets }
import ./views/promise_list { PromiseList, promises_that_are }
import ./views/report_list { ReportList }
import ./views/setup { Setup }
import ./views/week_plan { WeekPlan }

table Screen | title: Str {
  dispatch   | "Dispatch"
  week       | "Week"
  job_sheets | "Job sheets"
  promises   | "Promises"
  reports    | "Reports"
  setup      | "Setup"
}

type Command = undo | redo

const commands: List<shortcuts.Command<Command>> = [
  shortcuts.Command { id: Command.undo, label: "Undo", keys: "mod+z" },
  shortcuts.Command { id: Command.redo, label: "Redo", keys: "mod+shift+z" },
]

fn run_command(command: Command) {
  match command {
    :undo => desk.undo_change()
    :redo => desk.redo_change()
  }
}

view Page() {
  var keys = shortcuts.Listener()
  var screen = Screen.dispatch
  live missed = promises_that_are(:missed).size

  fn open_day(day: Date) {
    desk.show_day(day)
    @screen = :dispatch
  }

  <div
    class="app"
    on.keydown={if @keys.press(event, commands) is some(command) { run_command(command) }}
  >
    <header class="top dark screen-only">
      <h1><Icon name={icons.traffic_cone}/>"Pothole Crew Runs"</h1>
      <tabs.Tabs
        id="screens"
        class="screens"
        aria-label="Screens"
        items={Screen.all}
        selected={@screen}
        on.select={@screen = value}
      >
        view label(choice) {
          <span class="name">{choice.title}</span>
          if choice == :promises and @missed > 0 {
            <span class="badge danger wide-only">"{@missed} missed"</span>
            <span class="badge danger narrow-only">"{@missed}"</span>
          }
        }
      </tabs.Tabs>
      <Tools/>
    </header>
    <main>
      if desk.is_unreadable {
        <p class="alert danger">"Your saved sheet couldn’t be read, so this is the example."</p>
      }
      <tabs.Panel id="screens" class="screen">
        match @screen {
          :dispatch => <Dispatch/>
          :week => <WeekPlan on.open={open_day(value)}/>
          :job_sheets => <JobSheets/>
          :promises => <PromiseList/>
          :reports => <ReportList/>
          :setup => <Setup/>
        }
      </tabs.Panel>
    </main>
    if desk.shown_promise is some(promise) { <JobDialog promise={promise}/> }
    <HoldUpDialog/>
    <dialog.ConfirmDialog/>
    <toasts.ToastList/>
    <tooltips.Tooltips/>
  </div>
}

view Tools() {
  <div class="tools">
    if desk.is_example {
      <small class="muted wide-only">"This is an example. Clear it under Setup."</small>
    }
    <button
      class="ghost icon"
      aria-label="Undo"
      data-tip="Undo"
      disabled={not desk.can_undo}
      on.click={desk.undo_change()}
    >
      <Icon name={icons.undo_2}/>
    </button>
    <button
      class="ghost icon"
      aria-label="Redo"
      data-tip="Redo"
      disabled={not desk.can_redo}
      on.click={desk.redo_change()}
    >
      <Icon name={icons.redo_2}/>
    </button>
  </div>
}
