// Why a counting sort by slot keeps every record, and keeps groups whole and in order. `slots` has
// each record's slot, `listed` has the slots in some order, and `numbers` are records' positions in
// the input.
part of groups

// It has each slot that's in use, once.
spec fn lists_slots(listed: [Int], slots: [Int]) -> Bool {
  is_distinct(listed)
    and (every slot in slots { listed.has(slot) })
    and (every slot in listed { slots.has(slot) })
}

spec fn is_distinct(items: [Int]) -> Bool {
  every j in 0..items.size {
    every i in 0..j { items[i] != items[j] }
  }
}

spec fn has_sizes(sizes: [Int], slots: [Int]) -> Bool {
  (every slot in slots { 0 <= slot < sizes.size })
    and every slot in 0..sizes.size { sizes[slot] == slots.count_of(slot) }
}

spec fn picks(order: [Int], starts: [Int], numbers: [Int]) -> Bool {
  order.size == numbers.size and every place in 0..order.size {
    0 <= numbers[place] < starts.size and order[place] == starts[numbers[place]]
  }
}

// What `keeps_groups` says of keys.
spec fn keeps_slots(numbers: [Int], slots: [Int]) -> Bool {
  (every number in numbers { 0 <= number < slots.size }) and every later in 0..numbers.size {
    every earlier in 0..later {
      if slots[numbers[earlier]] == slots[numbers[later]] {
        numbers[earlier] < numbers[later] and slots[numbers[later - 1]] == slots[numbers[later]]
      }
    }
  }
}

spec fn members(slots: [Int], slot: Int) -> [Int] {
  claim result.size == slots.count_of(slot)
  claim every number in result { 0 <= number < slots.size and slots[number] == slot }

  last = slots.last() else return []
  members(slots[..slots.size - 1], slot) + if last == slot { [slots.size - 1] } else { [] }
}

spec fn arranged(slots: [Int], listed: [Int]) -> [Int] {
  claim every number in result { 0 <= number < slots.size and listed.has(slots[number]) }

  last = listed.last() else return []
  arranged(slots, listed[..listed.size - 1]) + members(slots, last)
}

proof fn members_rise(slots: [Int], slot: Int) {
  numbers = members(slots, slot)
  claim every j in 0..numbers.size {
    every i in 0..j { numbers[i] < numbers[j] }
  }

  if slots.size > 0 { members_rise(slots[..slots.size - 1], slot) }
}

proof fn place_in_members(slots: [Int], number: Int) {
  require 0 <= number < slots.size

  place = slots[..number].count_of(slots[number])
  claim members(slots, slots[number]).get(place) == number

  if number < slots.size - 1 { place_in_members(slots[..slots.size - 1], number) }
}

proof fn count_in_members(slots: [Int], slot: Int, number: Int) {
  claim members(slots, slot).count_of(number) == Int(slots.get(number) == slot)

  if slots.size > 0 { count_in_members(slots[..slots.size - 1], slot, number) }
}

proof fn count_in_arranged(slots: [Int], listed: [Int], number: Int) {
  require is_distinct(listed)
  claim arranged(slots, listed).count_of(number)
    == Int(0 <= number < slots.size and listed.has(slots[number]))

  if listed.last() is some(last) {
    count_in_arranged(slots, listed[..listed.size - 1], number)
    count_in_members(slots, last, number)
  }
}

proof fn count_in_range(size: Int, number: Int) {
  claim range_list(0, size).count_of(number) == Int(0 <= number < size)

  if size > 0 { count_in_range(size - 1, number) }
}

proof fn arranged_is_a_shuffle(slots: [Int], listed: [Int]) {
  require lists_slots(listed, slots)
  claim is_permutation(arranged(slots, listed), range_list(0, slots.size))
  claim arranged(slots, listed).size == slots.size and is_distinct(arranged(slots, listed))

  numbers = arranged(slots, listed)
  all = range_list(0, slots.size)
  prove every number in numbers + all { numbers.count_of(number) == all.count_of(number) } by {
    count_in_arranged(slots, listed, number)
    count_in_range(slots.size, number)
  }
}

proof fn arranged_keeps_slots(slots: [Int], listed: [Int]) {
  require is_distinct(listed)
  claim keeps_slots(arranged(slots, listed), slots)

  if listed.last() is some(last) {
    before = listed[..listed.size - 1]
    arranged_keeps_slots(slots, before)
    members_rise(slots, last)
  }
}

// A record comes after the earlier groups, and the earlier records of its own.
proof fn place_in_arranged(slots: [Int], listed: [Int], group: Int, number: Int) {
  require 0 <= group < listed.size, 0 <= number < slots.size, listed[group] == slots[number]

  place = arranged(slots, listed[..group]).size + slots[..number].count_of(slots[number])
  claim arranged(slots, listed).get(place) == number

  if group < listed.size - 1 {
    place_in_arranged(slots, listed[..listed.size - 1], group, number)
  } else {
    place_in_members(slots, number)
  }
}
