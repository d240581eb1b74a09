// What `compare` lists, in rooms with loads and without.
import server/scenarios { CommandResult, run_command }
import ../main { refused, with_tool, write_lines, write_loads, write_rooms, write_stock }
import ../sample_files {
  c16_220, c24_220, full_rooms_header, hall, loads_header, long_c24_245, reclaimed, rooms_header,
  short_c24_220, stock_header, tight_board, usual_room,
}

test "compare lists every combination, with the cheapest that passes first" with scenarios {
  with_tool(() => {
    write_stock([reclaimed, long_c24_245, c16_220, c24_220, short_c24_220])
    expected = """
      Kitchen: 2 of 5 pass
      Joist             Board  Spacing    Cost  Bending  Shear    Sag  Bounce  Governs  Result
      45x220 C24         3600      450  241.00    48.6%  19.2%  50.4%   83.3%  bounce   passes
      45x245 C24         4800      450  384.00    39.3%  17.3%  36.7%   60.8%  bounce   passes
      50x195 Reclaimed   4800      450   81.00        ?      ?  79.8%  132.1%  ?        no: value missing
      45x220 C16         3600      450  209.00    72.6%  23.9%  69.1%  113.6%  bounce   no: over a limit
      45x220 C24         3000      450       -    48.6%  19.2%  50.4%   83.3%  bounce   no: board too short

      """
    expect run_command("compare rooms.csv stock.csv --room kitchen --spacings 450")
      == CommandResult { stdout: expected }
  })
}

test "compare gives each reason to refuse, and no cost for what can't be built" with scenarios {
  with_tool(() => {
    write_lines("rooms.csv", full_rooms_header, [
      "{hall},,",
      "Kitchen,3300,3650,50,1.2,1.5,2.4,450,360,11,,220",
    ])
    write_stock([reclaimed, c16_220, c24_220, short_c24_220, long_c24_245])
    expected = """
      Kitchen: 1 of 15 pass
      Joist             Board  Spacing    Cost  Bending  Shear     Sag  Bounce  Governs  Result
      45x220 C24         3600      450  241.00    48.6%  19.2%   50.4%   83.3%  bounce   passes
      50x195 Reclaimed   4800       80       -        ?      ?   16.5%   31.5%  ?        no: value missing
      50x195 Reclaimed   4800      450   81.00        ?      ?   79.8%  132.1%  ?        no: value missing
      50x195 Reclaimed   4800      600       -        ?      ?  105.5%  172.8%  ?        no: value missing
      45x220 C16         3600       80       -    14.7%   4.8%   13.9%   26.1%  bounce   no: too crowded
      45x220 C16         3600      450  209.00    72.6%  23.9%   69.1%  113.6%  bounce   no: over a limit
      45x220 C16         3600      600       -    96.0%  31.6%   91.4%  149.0%  bounce   no: gap too wide
      45x220 C24         3600       80       -    10.0%   4.0%   10.4%   19.7%  bounce   no: too crowded
      45x220 C24         3600      600       -    64.2%  25.3%   66.7%  109.1%  bounce   no: gap too wide
      45x220 C24         3000       80       -    10.0%   4.0%   10.4%   19.7%  bounce   no: board too short
      45x220 C24         3000      450       -    48.6%  19.2%   50.4%   83.3%  bounce   no: board too short
      45x220 C24         3000      600       -    64.2%  25.3%   66.7%  109.1%  bounce   no: board too short
      45x245 C24         4800       80       -     8.2%   3.6%    7.6%   14.7%  bounce   no: too deep
      45x245 C24         4800      450       -    39.3%  17.3%   36.7%   60.8%  bounce   no: too deep
      45x245 C24         4800      600       -    51.9%  22.8%   48.4%   79.5%  bounce   no: too deep

      """
    expect run_command("compare rooms.csv stock.csv --room kitchen --spacings 80,450,600")
      == CommandResult { stdout: expected }
  })
}

test "compare follows --kerf" with scenarios {
  with_tool(() => {
    write_stock([tight_board])
    command = "compare rooms.csv stock.csv --room Store --spacings 600"
    expect run_command(command).stdout.contains("  600  30.00  ")
    expect run_command("{command} --kerf 4").stdout.contains("  600  50.00  ")
  })
}

test "compare shows a loaded room's figures only if it passes or is over a limit" with scenarios {
  with_tool(() => {
    write_rooms(["Snug,3300,1300,50,0.5,1.5,2.4,500,300,8"])
    write_stock([
      c24_220,
      "C16,45,145,3600,13.00,16,3.2,8000,370",
      "C24,45,245,3000,24.00,24,4,11000,420",
      "Reclaimed,50,220,3600,9.00,,,9000,450",
    ])
    write_loads(["Snug,Stove,4,800,1300,1400,1900"])
    expected = """
      Snug: 2 of 12 pass
      Joist             Board  Spacing    Cost  Bending  Shear     Sag  Bounce  Governs  Result
      45x220 C24         3600      450  120.50    70.6%  21.6%   61.1%   92.7%  bounce   passes
      45x220 C24         3600      400  144.60    70.5%  20.9%   61.0%   98.8%  bounce   passes
      45x220 C24         3600      600       -        ?      ?       ?       ?  ?        no: gap too wide
      45x145 C16         3600      400       -        ?      ?       ?       ?  ?        no: too crowded
      45x145 C16         3600      450   91.00   146.9%  26.7%  176.7%  296.3%  bounce   no: over a limit
      45x145 C16         3600      600       -        ?      ?       ?       ?  ?        no: gap too wide
      45x245 C24         3000      400       -        ?      ?       ?       ?  ?        no: board too short
      45x245 C24         3000      450       -        ?      ?       ?       ?  ?        no: board too short
      45x245 C24         3000      600       -        ?      ?       ?       ?  ?        no: board too short
      50x220 Reclaimed   3600      400       -        ?      ?       ?       ?  ?        no: value missing
      50x220 Reclaimed   3600      450       -        ?      ?       ?       ?  ?        no: value missing
      50x220 Reclaimed   3600      600       -        ?      ?       ?       ?  ?        no: value missing

      """
    expect run_command("compare rooms.csv stock.csv --loads loads.csv --spacings 400,450,600")
      == CommandResult { stdout: expected }
  })
}

test "compare --room takes the loads of the other rooms, and lists a room with none as before"
    with scenarios {
  with_tool(() => {
    write_loads(["Kitchen,Stove,2,0,600,0,600"])
    command = "compare rooms.csv stock.csv --room Store"
    expect run_command("{command} --loads loads.csv")
      == CommandResult { stdout: run_command(command).stdout }
    expect run_command("{command} --loads x") == refused("x: no such file or folder")
  })
}

test "compare lists the rooms in order, a blank line apart, whichever have loads" with scenarios {
  with_tool(() => {
    write_loads(["{each("Living room", "Kitchen")},Stove,2,0,600,0,600"])
    command = "compare rooms.csv stock.csv --loads loads.csv"
    singly = ["\"Living room\"", "Kitchen", "Store"].map(
      name => run_command("{command} --room {name}").stdout
    )
    expect run_command(command) == CommandResult { stdout: singly.join("\n") }
  })
}

test "a loaded room is listed between two others, from untidy files with one named twice"
    with scenarios {
  with_tool(() => {
    write_lines("rooms.csv", rooms_header.replace("room,span_mm", "Room, Span_MM "), [
      hall,
      ",,,,,,,,,",
      usual_room("Snug", span_mm: 3300, width_mm: 2445),
      usual_room("Study", span_mm: 3400, width_mm: 3000),
    ])
    write_lines("stock.csv", stock_header.replace("price", " PRICE"), [
      c16_220,
      ",,,,,,,,",
      c24_220,
    ])
    write_lines("loads.csv", loads_header.replace("weight_kn", "Weight_kN "), [
      ",,,,,,", "Snug,Stove,1.5,900,1500,1400,1900",
    ])
    expected = """
      Hall: 4 of 4 pass
      Joist       Board  Spacing    Cost  Bending  Shear    Sag  Bounce  Governs             Result
      45x220 C16   3600      600  104.50    59.4%  21.5%  42.9%   24.1%  strength (bending)  passes
      45x220 C24   3600      600  120.50    39.8%  17.3%  31.4%   17.8%  strength (bending)  passes
      45x220 C16   3600      400  125.40    40.2%  14.5%  29.1%   17.0%  strength (bending)  passes
      45x220 C24   3600      400  144.60    27.0%  11.7%  21.3%   12.6%  strength (bending)  passes

      Snug: 4 of 4 pass
      Joist       Board  Spacing    Cost  Bending  Shear    Sag  Bounce  Governs  Result
      45x220 C16   3600      600  125.40    85.6%  26.1%  67.9%   89.4%  bounce   passes
      45x220 C24   3600      600  144.60    57.3%  20.9%  49.6%   65.4%  bounce   passes
      45x220 C16   3600      400  167.20    69.5%  19.7%  55.1%   72.5%  bounce   passes
      45x220 C24   3600      400  192.80    46.5%  15.8%  40.3%   53.1%  bounce   passes

      Study: 4 of 4 pass
      Joist       Board  Spacing    Cost  Bending  Shear    Sag  Bounce  Governs             Result
      45x220 C16   3600      600  125.40    76.0%  24.3%  62.1%   39.4%  strength (bending)  passes
      45x220 C24   3600      600  144.60    50.9%  19.5%  45.4%   29.1%  strength (bending)  passes
      45x220 C16   3600      400  188.10    51.4%  16.4%  42.0%   27.7%  strength (bending)  passes
      45x220 C24   3600      400  216.90    34.5%  13.2%  30.8%   20.6%  strength (bending)  passes

      """
    expect run_command(
      "compare rooms.csv stock.csv --loads loads.csv --loads loads.csv --spacings 400,600"
    ) == CommandResult { stdout: expected }
  })
}
