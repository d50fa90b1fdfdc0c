// The terms that only the proofs about open pairs use.

part of eartag

spec fn have_size(passes: [List<u8?>], size: Int) -> Bool {
  every reading in passes { reading.size == size }
}

spec fn Format.has_own_tag(self, animal: OpenAnimal) -> Bool {
  animal.number >= 0
    and animal.tag.size == @symbol_count
    and every at in 0..@symbol_count { animal.tag[at] == @symbol(animal.number, at) }
}

spec fn has_number(animals: [OpenAnimal], number: Int) -> Bool {
  any animal in animals { animal.number == number }
}
