// The line editor, its prompt and Tab, and names that could control the terminal.
import extra/tui
import server/scenarios { HostProcess, read_file, start_command, write_file }
import ../main { answers, arguments, press, with_tool }
import ../samples { panels_csv }

test "at a terminal, Tab completes ports, Ctrl-C drops a line and Ctrl-D pauses" with scenarios {
  with_tool(() => {
    process = start_command(arguments, has_terminal: true)
    press(process, "X1 a\t1 b\t1\r", "#1 matched: X1 A:1 B:1")
    press(process, "X2 A:2 B:2\u{3}", "To pause the walk, type quit.")
    press(process, "\u{4}", "The walk is paused.")
    expect process.wait_for_exit(1s) == 3
    expect read_file("walk/steps.txt") == "X1 A:1 B:1\n"
  })
}

test "pasted lines are separate jumpers" with scenarios {
  with_tool(() => {
    process = start_command(arguments, has_terminal: true)
    press(process, "\u{1b}[200~X1 A:1 B:1\rX2 A:2 B:2\r\u{1b}[201~\r", "#2 matched")
    expect read_file("walk/steps.txt") == "X1 A:1 B:1\nX2 A:2 B:2\n"
  })
}

fn screen(process: HostProcess) -> Text {
  var pane = tui.Pane.new(80, 24, 0)
  _ = pane.push(process.terminal_output().bytes)
  pane.frame(0).text()
}

test "the prompt names the current panel, and the history is kept" with scenarios {
  with_tool(() => {
    process = start_command(arguments, has_terminal: true)
    press(process, "at a\r", "At A.")
    press(process, "at b\r", "At B.")
    press(process, "at c\r", "Refused")
    press(process, "\u{1b}[A\u{1b}[A\r", "At B.")
    expect screen(process).contains("""
      > at a
      At A.
      A> at b
      At B.
      B> at c
      Refused: the room has no panel c.
      > at b
      At B.
      """)
  })
}

test "at a terminal, Tab completes at, its panel and a short port" with scenarios {
  with_tool(() => {
    write_file("panels.csv", panels_csv + "SW-1,Gi1/0/1\nSW-1,Tx 2\n")
    process = start_command(arguments, has_terminal: true)
    press(process, "a\t s\t\r", "At SW-1.")
    press(process, "Z :g\t :t\t\r", "#1 unordered: Z SW-1:Gi1/0/1 SW-1:Tx_2")
    expect screen(process).contains("> at SW-1:\nAt SW-1.\nSW-1> Z :Gi1/0/1 :Tx_2\n")
  })
}

test "at a terminal, Tab takes a dash for a hyphen and keeps what's typed" with scenarios {
  with_tool(() => {
    write_file("panels.csv", panels_csv + "P\u{2013}A,1\nP\u{2014}A,2\nP\u{2013}B,1\n")
    process = start_command(arguments, has_terminal: true)
    press(process, "Z p-b\t P-A:1\r", "#1 unordered: Z P\u{2013}A:1 P\u{2013}B:1")
    press(process, "Y A:3 p-a:\t2\r", "#2 unordered: Y A:3 P\u{2014}A:2")
  })
}

test "a label can't control the terminal" with scenarios {
  with_tool(() => {
    expect not answers(["\u{1b}[2J A:1 B:1", "done"]).contains("\u{1b}")
  })
}

test "a panel's name can't control the terminal from the prompt" with scenarios {
  with_tool(() => {
    write_file("panels.csv", panels_csv + "P\u{1b}[2J,1\n")
    process = start_command(arguments, has_terminal: true)
    press(process, "at p\t\r", "At P")
    press(process, "Z :1 ?\r", "#1 untraced")
    expect not process.terminal_output().contains("P\u{1b}[2J")
  })
}
