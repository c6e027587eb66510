// Takes a cave's file apart, and puts it together again with a true checksum. That makes files
// which the page would never write. A path is like "world.food.crumbs.0.age".
import bytes { Tree }
import crc

const signature = "The Remembered Cave\n"

pub fn parts_of(file: [u8]) -> Tree {
  Tree.read(file[signature.size..file.size - 4]) else panic("the file is damaged")
}

pub fn forge(tree: Tree) -> List<u8> {
  var file = List<u8>()
  file.extend(signature)
  put(tree, edit file)
  file.put_le32(crc.crc32(0, file))
  file
}

fn put_number(kind: Int, number: u64, edit file: List<u8>) {
  if number < 24 { return file.push(u8(kind + Int(number))) }
  size = (71 - Int(number.leading_zeros())) / 8
  file.push(u8(kind + 23 + size))
  file.extend(number.le_bytes()[..size])
}

fn put(tree: Tree, edit file: List<u8>) {
  match tree {
    :int(n) => if n < 0 {
      put_number(32, u64(-1 - n), edit file)
    } else {
      put_number(0, u64(n), edit file)
    }
    :large(n) => put_number(0, n, edit file)
    :f32(x) => file.extend(concat([[225], x.bits().le_bytes()]))
    :f64(x) => file.extend(concat([[226], x.bits().le_bytes()]))
    :absent => file.push(224)
    :raw(run) => {
      put_number(64, u64(run.size), edit file)
      file.extend(run)
    }
    :list(items) => put_list(items, edit file)
    :record(fields) => {
      put_number(128, u64(fields.size), edit file)
      for (name, _) in fields { file.put_le16(name) }
      for (_, value) in fields { put(value, edit file) }
    }
    :case(_, _) => panic("a cave has no variants")
  }
}

// Numbers are packed, except for the four that a random generator has.
fn put_list(items: [Tree], edit file: List<u8>) {
  is_packed = items.size > 4 and items[0] is :int(_)
  if is_packed { file.push(239) }
  put_number(if is_packed { 0 } else { 96 }, u64(items.size), edit file)
  for item in items {
    if is_packed and item is :int(n) { file.put_le64(u64.wrap(n)) } else { put(item, edit file) }
  }
}

// A step of a path may also be the number that stands for a field's name.
pub fn change(edit tree: Tree, path: Str, alter: fn(edit Tree)) {
  if path.is_empty() { return alter(edit tree) }
  (step, rest) = path.cut('.')
  if edit tree is :list(items) {
    change(edit items[step.to_int() else panic("{step} isn't a position")], rest else "", alter)
  } else if edit tree is :record(fields) {
    name = step.to_int() else Int(bytes.number_of_name(step))
    index = fields.find_where(field => field.0 == name) else panic("there's no {step}")
    change(edit fields[index].1, rest else "", alter)
  } else {
    panic("there's no {step}")
  }
}

pub fn with_part(take tree: Tree, path: Str, value: Tree) -> Tree {
  change(edit tree, path, (edit part) => part = copy value)
  tree
}

// A list grows by copies of its last item.
pub fn with_size(take tree: Tree, path: Str, size: Size) -> Tree {
  change(edit tree, path, (edit part) => {
    if edit part is :list(items) {
      items.truncate(size)
      while items.size < size { items.push(copy items[items.size - 1]) }
    }
  })

  tree
}

// For each part, its path and each of some extreme values. Only a list's last item is visited.
pub fn extremes(tree: Tree, path: Str) -> List<(Text, Tree)> {
  values: List<Tree> = match tree {
    :int(_) => [-1, 0, 319, 0x7fff_ffff, Int.max_value()].map(n => Tree.int(n))
    :f32(_) => [F32.nan(), F32.min_value(), 0, F32.max_value()].map(x => Tree.f32(x))
    :f64(_) => [F64.nan(), -1.0, F64.max_value()].map(x => Tree.f64(x))
    :raw(run) => [:raw([]), :raw(List.filled(run.size, u8(0))), :raw(List.filled(run.size, u8(1)))]
    :list(items) => [:list([]), :list(items + items)]
    else => []
  }

  var found = values.map(value => ("{path}", copy value))
  if tree is :list(items) and items.last() is some(last) {
    found += extremes(last, "{path}{items.size - 1}.")
  }

  if tree is :record(fields) {
    for (name, value) in fields { found += extremes(value, "{path}{name}.") }
  }

  found
}

// A cave that has only three fish is quick to forge.
pub fn with_few_fish(take tree: Tree) -> Tree {
  with_size(with_size(tree, "world.habitat.fish", 3), "world.school.minds", 3)
}
