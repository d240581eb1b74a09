// The text of the three kinds of CSV file, for the tests.

pub const rooms_header =
  "room,span_mm,width_mm,bearing_mm,dead_kpa,live_kpa,safety_factor,max_gap_mm,sag_ratio,min_hz"

pub const stock_header =
  "grade,breadth_mm,depth_mm,length_mm,price,bending_mpa,shear_mpa,stiffness_mpa,density_kg_m3"

pub const loads_header = "room,load,weight_kn,across_from_mm,across_to_mm,along_from_mm,along_to_mm"

pub const example_rooms: [u8] = embed "../examples/rooms.csv"
pub const example_stock: [u8] = embed "../examples/stock.csv"
pub const example_loads: [u8] = embed "../examples/loads.csv"

// A line of the supplier's list, for a test in which any will do.
pub const stock_line = "C24,45,195,4800,27.60,24,4,11000,420"

// The line mustn't have quotes.
pub fn cells_of(line: Str) -> List<Text> { line.split(',').map(cell => Text(cell)) }

// Spellings that are at the edge of what some column takes, or of what the quick reader does.
pub const odd_cells = [
  "|0|1|00|007|5.|.5|.|0.0|0.01|0.001|0.99|1.0|1.00|1.000|1.0000|1.2.3|1..2|1.25|9.99|10|10.01",
  "100|100.0|100.1|100.001|200|200.01|1000|1001|1000.01|2000|2001|5000|5001|10000|10001|30000",
  "30001|100000|100001|99999999|100000000|100000001|000000005|12345.67|4000000|4000001|4294968|42949673|429496.8|12.345|1234.5|1.2345|123456.78|-1|-0|+1|1e1",
  "1_0|1:|1/|x| | 5|5 |\t5|5\t|5\r|\"5\"|5\"|\"\"|\"a,b\"|\"a\nb\"|1,1|a b",
  "é|\u{a0}|\u{3000}|\u{feff}5|\u{b}|\u{0}",
].join("|")
