// The lemmas behind the laws of a roll call.

part of proved

proof fn present_fits_one_head(
  format: Format,
  animal: Animal,
  reports: [Report],
  heads: [Head],
  threshold: Int?,
) {
  require reports.size == heads.size, animal.follows_from(reports)
  require every head in 0..heads.size {
    animal.heads.has(head) == fits_head(format, animal.number, heads[head], threshold)
  }

  claim (animal.standing == :present) == fits_one_head(format, animal.number, heads, threshold)

  if animal.heads.size > 0 {
    prove animal.heads.has(animal.heads[0]),
      fits_head(format, animal.number, heads[animal.heads[0]], threshold)
  }

  if animal.heads.size > 1 {
    prove animal.heads.has(animal.heads[1]),
      animal.heads[0] < animal.heads[1],
      fits_head(format, animal.number, heads[animal.heads[1]], threshold)
  }
}
