// Starting the program.
import server/scenarios { move_clock, read_file, run_command, write_file }
import ./helpers/samples
import ./helpers/scenes { plan_on_disk, press, scene, start_showing }
import ./helpers/troubles { cause, mend }

with scenarios

test "it says so if there's no terminal" {
  scene(() => {
    outcome = run_command("site")
    expect outcome.exit_code == 1 and outcome.stderr.contains("can't use the terminal")
  })
}

test "a file that isn't a plan is left alone" {
  contents = each("shopping list", "", "\{}")
  scene(() => {
    write_file("site/plan.json", contents)
    program = start_showing("plan.json isn't a valid plan")
    expect program.wait_for_exit(1s) == 1 and read_file("site/plan.json") == contents
  })
}

test "a plan that can't be read is left alone" {
  scene(() => {
    contents = saved.encode(samples.chain())
    write_file("site/plan.json", contents)
    cause(:denied)
    program = start_showing("can't open the plan")
    expect program.wait_for_exit(1s) == 1
    mend(:denied)
    expect read_file("site/plan.json") == contents
  })
}

test "the first anchor is laid this year" {
  scene(() => {
    move_clock(366 * 24h)  // A test's clock starts in March 2027.
    press(start_showing("0 anchors,"), "a")
    expect plan_on_disk().anchors[0].year == 2028
  })
}

test "a second copy can't open the same plan" {
  scene(() => {
    first = start_showing("0 anchors,")
    first.type_text("a")
    expect start_showing("open in another window").wait_for_exit(1s) == 1

    first.type_text("aq")
    expect first.wait_for_exit(1s) == 0
    _ = start_showing("2 anchors,")
  })
}
