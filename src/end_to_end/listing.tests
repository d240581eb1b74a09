// What `compare` lists, in rooms with loads and without.
import server/scenarios { CommandResult, run_command }
import ../main { refused, with_tool, write_loads, write_rooms, write_stock }
import ../sample_files { c16_220, c24_220, long_c24_245, reclaimed, short_c24_220, tight_board }

test "compare lists every combination, with the cheapest that passes first" with scenarios {
  with_tool(() => {
    write_stock([reclaimed, long_c24_245, c16_220, c24_220, short_c24_220])
    expected = """
      Kitchen: 2 of 5 pass
      Joist             Board  Spacing    Cost  Bending  Shear    Sag  Bounce  Governs  Result
      45x220 C24         3600      450  241.00    48.6%  19.2%  50.4%   83.3%  bounce   passes
      45x245 C24         4800      450  384.00    39.3%  17.3%  36.7%   60.8%  bounce   passes
      50x195 Reclaimed   4800      450   81.00        ?      ?  79.8%  132.1%  ?        no: value missing
      45x220 C16         3600      450  209.00    72.6%  23.9%  69.1%  113.6%  bounce   no: over a limit
      45x220 C24         3000      450       -    48.6%  19.2%  50.4%   83.3%  bounce   no: board too short

      """
    expect run_command("compare rooms.csv stock.csv --room kitchen --spacings 450")
      == CommandResult { stdout: expected }
  })
}

test "compare follows --kerf" with scenarios {
  with_tool(() => {
    write_stock([tight_board])
    command = "compare rooms.csv stock.csv --room Store --spacings 600"
    expect run_command(command).stdout.contains("  600  30.00  ")
    expect run_command("{command} --kerf 4").stdout.contains("  600  50.00  ")
  })
}

test "compare shows a loaded room's figures only if it passes or is over a limit" with scenarios {
  with_tool(() => {
    write_rooms(["Snug,3300,1300,50,0.5,1.5,2.4,500,300,8"])
    write_stock([
      c24_220,
      "C16,45,145,3600,13.00,16,3.2,8000,370",
      "C24,45,245,3000,24.00,24,4,11000,420",
      "Reclaimed,50,220,3600,9.00,,,9000,450",
    ])
    write_loads(["Snug,Stove,4,800,1300,1400,1900"])
    expected = """
      Snug: 2 of 12 pass
      Joist             Board  Spacing    Cost  Bending  Shear     Sag  Bounce  Governs  Result
      45x220 C24         3600      450  120.50    70.6%  21.6%   61.1%   92.7%  bounce   passes
      45x220 C24         3600      400  144.60    70.5%  20.9%   61.0%   98.8%  bounce   passes
      45x220 C24         3600      600       -        ?      ?       ?       ?  ?        no: gap too wide
      45x145 C16         3600      400       -        ?      ?       ?       ?  ?        no: too crowded
      45x145 C16         3600      450   91.00   146.9%  26.7%  176.7%  296.3%  bounce   no: over a limit
      45x145 C16         3600      600       -        ?      ?       ?       ?  ?        no: gap too wide
      45x245 C24         3000      400       -        ?      ?       ?       ?  ?        no: board too short
      45x245 C24         3000      450       -        ?      ?       ?       ?  ?        no: board too short
      45x245 C24         3000      600       -        ?      ?       ?       ?  ?        no: board too short
      50x220 Reclaimed   3600      400       -        ?      ?       ?       ?  ?        no: value missing
      50x220 Reclaimed   3600      450       -        ?      ?       ?       ?  ?        no: value missing
      50x220 Reclaimed   3600      600       -        ?      ?       ?       ?  ?        no: value missing

      """
    expect run_command("compare rooms.csv stock.csv --loads loads.csv --spacings 400,450,600")
      == CommandResult { stdout: expected }
  })
}

test "compare --room takes the loads of the other rooms, and lists a room with none as before"
    with scenarios {
  with_tool(() => {
    write_loads(["Kitchen,Stove,2,0,600,0,600"])
    command = "compare rooms.csv stock.csv --room Store"
    expect run_command("{command} --loads loads.csv")
      == CommandResult { stdout: run_command(command).stdout }
    expect run_command("{command} --loads x") == refused("x: no such file or folder")
  })
}

test "compare lists the rooms in order, a blank line apart, whichever have loads" with scenarios {
  with_tool(() => {
    write_loads(["{each("Living room", "Kitchen")},Stove,2,0,600,0,600"])
    command = "compare rooms.csv stock.csv --loads loads.csv"
    singly = ["\"Living room\"", "Kitchen", "Store"].map(
      name => run_command("{command} --room {name}").stdout
    )
    expect run_command(command) == CommandResult { stdout: singly.join("\n") }
  })
}
