// The help, and mistakes on the command line.
import server/scenarios { Peers, run_command }
import ./commands { push, refusal_in, with_rack }
import ./fake_gateway { FakeGateway }
import ./racks { sound_rack }

with scenarios, Peers = FakeGateway {}

test "the help describes the size, the tolerance, the rows and extending" {
  words =
    each("--max-breakpoints N", "2 to 1024", "tolerance", "--show-tables", "--extend", "estimates")
  with_rack(sound_rack(1), _ => { expect run_command("--help").stdout.contains(words) })
}

test "the gateway's address is required, and has to be a URL" {
  with_rack(sound_rack(1), calpush => {
    expect refusal_in(calpush.run("")) == "calpush: give --gateway URL, or --dry-run\n"
    expect refusal_in(calpush.run("--gateway rack-7"))
      == "calpush: --gateway must be an http or https URL\n"
  })
}

test "a size outside 2 to 1024 is a mistake in an option" {
  size = each("1", "0", "-3", "1025", "2.5", "many")
  expect refusal_in(push(sound_rack(1), "--max-breakpoints {size}"))
    .starts_with("calpush: --max-breakpoints")
}

test "with --extend, a size below 4 is a mistake in an option" {
  options = "{each("--dry-run ", "")}--extend --max-breakpoints {each(2, 3)}"
  expect refusal_in(push(sound_rack(1), options))
    == "calpush: --max-breakpoints must be at least 4 with --extend (see --help)\n"
}
