// These tests run the real main on a simulated machine.

import server/scenarios {
  check_all_or_nothing, check_concurrent, read_file, run_command, write_file,
}
import ./tests/helpers { aroha_and_ben, march, refused, run_without_change, with_fund }

test "a fund is never overwritten, made by accident or read from something else" with scenarios {
  with_fund(aroha_and_ben(), () => {
    write_file("march", march)
    expect run_without_change("new fund --cap 5 --class homes=0")
      == refused(`"fund": it already exists`)
    expect run_command("record other march") == refused(`"other": no such file or folder`)
    expect run_command("record march fund")
      == refused("march: not a sound fund: must be JSON, but has a syntax error at byte 0")
    expect read_file("other") is none
  })
}

table Concurrent | arguments: Str {
  record         | "record fund march"
  plan           | "plan fund"
  pay            | "pay fund 1"
  pay_part       | "pay fund 1 --limit 100"
}

test "two commands at once act as if one ran after the other" with scenarios {
  first = each(Concurrent.all)
  second = each(Concurrent.all)
  with_fund(aroha_and_ben(), () => {
    write_file("march", march)
    check_concurrent(first.arguments, second.arguments)
  })
}

test "whatever fails, the fund is the old one or the new one" with scenarios {
  command = each("record fund march", "pay fund 1", "pay fund 1 --limit 100")
  with_fund(aroha_and_ben(), () => {
    write_file("march", march)
    check_all_or_nothing(command, reads: ["plan fund", "show fund 1"])
  })
}
