// Turns the team's reports into delays on a chart's tasks, or says why it can't.
import unicode
import ./chart { Chart }
import ./schedule { Plan, Task }

// No calendar of four-digit years is longer than this.
pub type Weeks = Int where 1 <= it <= 522_000, "has to be a number of weeks, from 1 to 522,000"

pub data ReportedDelay { task: Text, weeks: Weeks }

pub type Refusal = unknown_task(Text) | pinned(Text)

pub Refusal is Shown {
  fn text(self) -> Text {
    match self {
      :unknown_task(name) => "no task is called {name}. The dates command lists their names"
      :pinned(name) => "{name} is a pinned milestone, which never moves"
    }
  }
}

// Returns the chart's plan, with a delay on each task that's reported.
pub fn apply(chart: Chart, reports: [ReportedDelay]) -> Plan {
  var plan = chart.plan
  for report in reports {
    plan.tasks[find_task(chart.plan.tasks, report.task)].delay = :postponed(report.weeks)
  }

  plan
}

spec fn is_called(task: Task, typed: Str) -> Bool { unicode.name_key(task.name) == key_of(typed) }

fn key_of(typed: Str) -> Text { unicode.name_key(unicode.words(typed).join(" ")) }

fn find_task(tasks: [Task], typed: Str) -> Int {
  claim if succeeds {
    tasks[result].kind != :pinned and is_called(tasks[result], typed)
  }

  key = key_of(typed)
  at = tasks.find_where(task => unicode.name_key(task.name) == key)
    else fail Refusal.unknown_task(typed)
  if tasks[at].kind == :pinned { fail Refusal.pinned(tasks[at].name) }
  at
}
