import ./chart

// Lists each dependency as "B<A" if B waits for A, or else gives the problem.
fn waits(body: Str) -> Text {
  headings = "  Mar 2027\n  1   8   15  22  29\n"
  tasks = chart.read(headings + body).plan.tasks catch problem { return "{problem}" }
  tasks
    .flat_map(task => task.waits_for.map(at => "{task.name}<{tasks[at].name}"))
    .sorted()
    .join(" ")
}

test "a connector runs down or up, with or without slack" {
  expect waits("""
    A ###+
    B    +>###--+
                |
    C           +-->###
    """)
    == "B<A C<B"
  expect waits("""
    B    ╭▶███
    A ███╯
    """)
    == "B<A"
}

test "every task that a connector reaches waits for every task that it leaves" {
  expect waits("""
    A ###--+
    C      +->###
    B #####+
    D      +----->@
    """)
    == "C<A C<B D<A D<B"
}

test "lines that cross or share a row stay apart" {
  expect waits("""
    A ###+-+
    B ###|-|-+
    C    +-|-+>###
    D      +--->###
    """)
    == "C<A C<B D<A"
}

test "a line passes behind or over a bar without touching it" {
  expect waits("""
    A ###+
    B ######
    C ###|##
    D    +>###
    """)
    == "D<A"
}

test "a line passes behind dots" {
  expect waits("""
    A #####+
    B ####....####
    C      +>###
    """)
    == "C<A"
}

test "box corners show where one line ends and the next begins" {
  expect waits("""
    A ███┐
    B    └▶███
    C ███┐
    D    └▶███
    """)
    == "B<A D<C"
}

test "a late joint makes an earlier mark wait" {
  expect waits("""
    A #########+
    M     @-+--<
    B       +---->###
    """)
    == "B<M M<A"
}

test "a line that isn't whole is refused" {
  expect waits("""
    A ###+
    B     +>###
    """)
    == "line 3, column 6: this line leads to no task"
  expect waits("A ###\nB    +>###").contains("comes from no task")
  expect waits("""
    A ###+
         |

    B    +>###
    """)
    == "line 4, column 6: this line has a loose end"
  expect waits("A    |\nB    +>###").contains("loose top")
  expect waits("A ### +\nB     +>###").contains("is broken")
  expect waits("A ###+\nB    +-###").contains("with an arrowhead")
  expect waits("A ###+\nB    +###").contains("with an arrowhead")
  expect waits("A ###--").contains("doesn't run between")
  expect waits("A  >###").contains("doesn't run between")
  expect waits("A ###+\n     +-+\nB      +>#").contains("doesn't run between")
  expect waits("A ###+\nB    <->##").contains("to the right of a task")
  expect waits("A ███┐\nB  ██┼").contains("could cross or join")
}

test "a circle of dependencies is refused" {
  expect waits("""
    A ###+----<
    B    +>###+
    """)
    == "line 3, column 1: the lines go in a circle: A, which waits for B, which waits for A"
}
