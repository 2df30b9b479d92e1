// The warehouse as it really is. A robot's mind only ever gets a view of it.
import ./floor { Floor }
import ./senses { Action, Refusal, View }

// What the trace calls the warehouse, when the script changes it.
pub const warehouse_name = "warehouse"

pub type Count = Int where it >= 0
pub data Body { place: Text, load: Text? = none }

// What the script can do to the warehouse.
pub type Change = stock(place: Text, item: Text, count: Count) | block(Text) | unblock(Text)

pub type Warehouse {
  pub readonly floor: Floor,
  pub readonly bodies: List<Body>,

  // The key is a place and an item.
  pub readonly stock: Map<(Text, Text), Count> = Map(),
  pub readonly blocked: Set<Text> = Set(),
}

pub fn Warehouse.new(floor: Floor, starts: [Text]) -> Warehouse {
  Warehouse { floor, bodies: starts.map(place => Body { place }) }
}

pub fn Warehouse.apply(edit self, change: Change) {
  match change {
    :stock(place, item, count) => @stock[(place, item)] = count
    :block(place) => { @blocked.add(place) }
    :unblock(place) => { @blocked.swap_remove(place) }
  }
}

pub fn Warehouse.view(self, robot: Int) -> View {
  // It shows the truth about where the robot stands and the ways next door, and nothing else.
  spec here = @bodies[robot].place
  claim result.place == here and result.load == @bodies[robot].load
  claim every item: Text { result.stock.get(item) == @stock.get((here, item)) }
  claim every (way, is_blocked) in result.ways {
    (way == here or @floor.next_to(here).has(way)) and is_blocked == @blocked.has(way)
  }

  // It leaves none of those ways out.
  claim result.ways.has((here, @blocked.has(here)))
  claim every way in @floor.next_to(here) { result.ways.has((way, @blocked.has(way))) }

  Body { place, load } = @bodies[robot]
  var stock = Map<Text, Int>()
  for (shelf, item), count in @stock {
    if shelf == place { stock[item] = count }
  }

  ways = ([place] + @floor.next_to(place)).map(way => (way, @blocked.has(way)))
  View { place, load, stock, ways }
}

spec fn Warehouse.count(self, place: Text, item: Text) -> Int { @stock.get((place, item)) else 0 }

spec fn Warehouse.total(self, item: Text) -> Int {
  shelved = @stock.entry_list().sum(entry => if entry.key.1 == item { entry.value } else { 0 })
  shelved + @bodies.count(body => body.load == item)
}

// Returns why the action couldn't be done, or none if it was.
pub fn Warehouse.perform(edit self, robot: Int, action: Action) -> Refusal? {
  claim every item: Text { @total(item) == (old self).total(item) }
  claim if result is not none { identical(self, old self) }

  // A robot only ever moves along one path, to a place that isn't blocked.
  spec from = (old @bodies)[robot].place
  claim if @bodies[robot].place != from {
    @floor.next_to(from).has(@bodies[robot].place) and not @blocked.has(@bodies[robot].place)
  }

  // Whatever is possible is done, and changes only this robot and the stock where it stands.
  spec load = (old @bodies)[robot].load
  claim match action {
    :move(to) => if @floor.next_to(from).has(to) and not @blocked.has(to) {
      result is none and @bodies[robot] == Body { place: to, load }
    } else {
      result is not none
    }
    :pick(item) => if load is none and (old self).count(from, item) > 0 {
      result is none and @bodies[robot] == Body { place: from, load: item }
    } else {
      result is not none
    }
    :put(item) => if load == item and (old self).count(from, item) < Int.max_value() {
      result is none and @bodies[robot] == Body { place: from, load: none }
    } else {
      result is not none
    }
  }

  claim @bodies == (old @bodies).with_item_at(robot, @bodies[robot])
  claim identical(self, Warehouse { ..old self, bodies: @bodies, stock: @stock })
  claim every place: Text, item: Text {
    place == from or @count(place, item) == (old self).count(place, item)
  }

  edit body = @bodies[robot]
  match action {
    :move(place) => {
      if @blocked.has(place) or not @floor.next_to(body.place).has(place) { return :no_way }
      body.place = place
    }
    :pick(item) => {
      if body.load is not none { return :hands_full }
      count = @stock.get((body.place, item)) else return :none_here
      @stock[(body.place, item)] = Count.of(count - 1) else return :none_here
      body.load = item
    }
    :put(item) => {
      if body.load != item { return :not_held }
      count = @stock.get((body.place, item)) else 0
      @stock[(body.place, item)] = count.checked_add(1) else return :no_room
      body.load = none
    }
  }

  none
}
