// Ways through the village that several of these tests take, as lines for `type_into`.

pub const to_green = "street; feed pickle; green"
pub const to_church = "lane; bridge; feed salt; pat pepper; churchyard; church"

// Ends in the church porch at 8:55, with the sausage.
pub const to_porch = """
  street; feed pickle; green; open gate; garden; post letter; feed duchess; get the ball; green;
  shut gate; street; wait 2; butchers; get the sausage; alley; open gate; feed tiny; shut gate;
  green; throw ball; lane; farm; open gate; lane; bridge; churchyard; church
  """.replace("\n", " ")
