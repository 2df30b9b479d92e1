// Two robots stand at the shelf, which has one bolt. The places are in a row.
fn small_warehouse() -> Warehouse {
  var floor = Floor()
  floor.connect("shelf", "aisle")
  floor.connect("aisle", "dock")
  var warehouse = Warehouse.new(floor, ["shelf", "shelf"])
  warehouse.apply(:stock("shelf", "bolts", 1))
  warehouse
}

test "only one robot gets the last item, and can carry it elsewhere" {
  var warehouse = small_warehouse()
  expect warehouse.perform(0, :pick("bolts")) is none
  expect warehouse.perform(1, :pick("bolts")) == :none_here
  expect warehouse.perform(0, :pick("bolts")) == :hands_full
  expect warehouse.perform(0, :move("aisle")) is none
  expect warehouse.perform(0, :put("nuts")) == :not_held
  expect warehouse.perform(0, :put("bolts")) is none
  expect warehouse.stock == Map.of_pairs([(("shelf", "bolts"), 0), (("aisle", "bolts"), 1)])
}

test "a robot can't jump or enter a blocked place, but can leave one" {
  var warehouse = small_warehouse()
  expect warehouse.perform(0, :move("dock")) == :no_way
  for place in ["shelf", "aisle"] { warehouse.apply(:block(place)) }
  expect warehouse.perform(0, :move("aisle")) == :no_way
  warehouse.apply(:unblock("aisle"))
  expect warehouse.perform(0, :move("aisle")) is none
}

test "a count can't overflow" {
  var warehouse = small_warehouse()
  _ = warehouse.perform(0, :pick("bolts"))
  warehouse.apply(:stock("shelf", "bolts", Int.max_value()))
  expect warehouse.perform(0, :put("bolts")) == :no_room
}

test "a view has the stock here and the ways next door, and no more" {
  var warehouse = small_warehouse()
  warehouse.apply(:stock("aisle", "nuts", 4))
  for place in ["aisle", "dock"] { warehouse.apply(:block(place)) }
  stock = Map<Text, Int>.of_pairs([("bolts", 1)])
  expect warehouse.view(0)
    == View { place: "shelf", load: none, stock, ways: [("shelf", false), ("aisle", true)] }
}
