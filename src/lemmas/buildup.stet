// What follows from the way that a buildup keeps its remnants.

part of buildup

pub proof fn earlier_sources_predate(buildup: Buildup, position: Int) {
  require every source: Int {
    if buildup.is_left_by(source) { source < position }
  }

  claim buildup.predates(position, 0)

  prove every remnant in buildup.remnants.items() { buildup.is_left_by(remnant.source) }
}
