// The text of the three kinds of CSV file, for the tests.

pub const rooms_header =
  "room,span_mm,width_mm,bearing_mm,dead_kpa,live_kpa,safety_factor,max_gap_mm,sag_ratio,min_hz"

pub const full_rooms_header = "{rooms_header},max_sag_mm,max_depth_mm"

pub const stock_header =
  "grade,breadth_mm,depth_mm,length_mm,price,bending_mpa,shear_mpa,stiffness_mpa,density_kg_m3"

pub const loads_header = "room,load,weight_kn,across_from_mm,across_to_mm,along_from_mm,along_to_mm"

pub const example_rooms: [u8] = embed "../examples/rooms.csv"
pub const example_stock: [u8] = embed "../examples/stock.csv"
pub const example_loads: [u8] = embed "../examples/loads.csv"

// A line of the supplier's list, for a test in which any will do.
pub const stock_line = "C24,45,195,4800,27.60,24,4,11000,420"

// A line for a room with a house's usual loads and limits.
pub fn usual_room(name: Str, span_mm: Int, width_mm: Int) -> Text {
  "{name},{span_mm},{width_mm},50,0.5,1.5,2.4,600,300,8"
}

pub const bathroom = usual_room("Bathroom", span_mm: 3300, width_mm: 3045)
pub const big_bathroom = usual_room("Bathroom", span_mm: 3600, width_mm: 4300)
pub const bedroom = usual_room("Bedroom", span_mm: 3000, width_mm: 2500)
pub const hall = usual_room("Hall", span_mm: 3000, width_mm: 2000)
pub const living_room = usual_room("Living room", span_mm: 4200, width_mm: 5100)

// Boards by their grade and depth. They're 3600 long, the short one 3000 and the long ones 4800.
pub const c16_220: Text = "C16,45,220,3600,20.90,16,3.2,8000,370"
pub const c24_195: Text = "C24,45,195,3600,20.70,24,4,11000,420"
pub const c24_220: Text = "C24,45,220,3600,24.10,24,4,11000,420"
pub const short_c24_220: Text = "C24,45,220,3000,20.10,24,4,11000,420"
pub const long_c16_220: Text = "C16,45,220,4800,27.90,16,3.2,8000,370"
pub const long_c24_220: Text = "C24,45,220,4800,32.10,24,4,11000,420"
pub const long_c24_245: Text = "C24,45,245,4800,38.40,24,4,11000,420"

// Its strengths in bending and shear are missing.
pub const reclaimed: Text = "Reclaimed,50,195,4800,9.00,,,9000,450"

// The example's store has joists of 2200, so two of them and a saw cut of 3 just fit in this.
pub const tight_board: Text = "C24,70,245,4403,10,24,4,11000,420"

// The example's two loads.
pub const stove: Text = "Living room,Stove,1.5,0,600,1800,2400"
pub const wall: Text = "Living room,Wall,2.5,2950,3050,0,4200"

// The line mustn't have quotes.
pub fn cells_of(line: Str) -> List<Text> { line.split(',').map(cell => Text(cell)) }

// Spellings that are at the edge of what some column takes, or of what the quick reader does.
pub const odd_cells = [
  "|0|1|00|007|5.|.5|.|0.0|0.01|0.001|0.99|1.0|1.00|1.000|1.0000|1.2.3|1..2|1.25|9.99|10|10.01",
  "100|100.0|100.1|100.001|200|200.01|1000|1001|1000.01|2000|2001|5000|5001|10000|10001|30000",
  "30001|100000|100001|99999999|100000000|100000001|000000005|12345.67|4000000|4000001|4294968|42949673|429496.8|12.345|1234.5|1.2345|123456.78|-1|-0|+1|1e1",
  "1_0|1:|1/|x| | 5|5 |\t5|5\t|5\r|\"5\"|5\"|\"\"|\"a,b\"|\"a\nb\"|1,1|a b",
  "é|\u{a0}|\u{3000}|\u{feff}5|\u{b}|\u{0}",
].join("|")
