// Groups the units that count toward an estimate into clusters.

part of patchy

// The clusters that the starting sample landed in. Any other bordering unit is left out, because
// its chance of being requested depends on patches that may not have been found.
fn Survey.clusters(self) -> List<Cluster> {
  proved require every unit in @starting_sample { @value_of(unit) is not none }

  claim @are_the_clusters(result)
  claim terminates
  claim never panics

  var clusters = List<Cluster>(), clustered = Set<Unit>()
  for at, start in @starting_sample {
    invariant @may_count(clusters)
    invariant every cluster in clusters { @is_whole(cluster.units) and @has_its_total(cluster) }
    invariant every unit: Unit { clustered.has(unit) == is_in_a_cluster(clusters, unit) }
    invariant every unit in @starting_sample[..at] { clustered.has(unit) }
    invariant @has_whole_patches(clustered)

    if not clustered.add(start) { continue }
    units: List<Unit> = if @is_hit(start) { @patch_around(start, edit clustered) } else { [start] }
    prove if @is_hit(start) {
      every unit in units { @is_counted_hit(unit) }
    } by {
      @counts_chain(units, units.size)
    }

    prove every unit in units { @value_of(unit) is not none }
    values = units.map(unit => @value_of(unit) else panic("a cluster's units are all measured"))
    clusters.push(Cluster { units, total: math.exact_sum(values) })
  }

  proof @has_counted_hits(clustered, @counted_hits.size)
  clusters
}

// Returns `start` and the hits that are connected to it, and adds those to `clustered`.
fn Survey.patch_around(self, start: Unit, edit clustered: Set<Unit>) -> List<Unit> {
  proved require clustered.has(start) and @is_hit(start)

  claim @are_new_hits(result, start, old clustered, clustered)
  claim result.first() == start and spreads_from_first(@layout, result)
  claim every unit in result { @has_hits_around(unit, clustered) }

  var patch: List<Unit> = [start], explored = 0
  while explored < patch.size {
    decreases @layout.unit_count - explored
    invariant @are_new_hits(patch, start, old clustered, clustered)
    invariant patch.first() == start and spreads_from_first(@layout, patch)
    invariant explored <= patch.size
      and every unit in patch[..explored] { @has_hits_around(unit, clustered) }

    proof pigeonhole_in_range(patch, unit => unit, 0, @layout.unit_count)
    spec before = patch
    neighbors = @layout.neighbors(patch[explored])
    for at, neighbor in neighbors {
      invariant before.is_prefix_of(patch)
      invariant every unit in before[..explored] { @has_hits_around(unit, clustered) }
      invariant every other in neighbors[..at] { not @is_hit(other) or clustered.has(other) }

      if @is_hit(neighbor) and clustered.add(neighbor) { patch.push(neighbor) }
    }

    explored += 1
  }

  patch
}

// The claims above are written in terms of these definitions.

// Every hit that counts and every starting unit is in just one cluster, and no other unit is in
// any.
pub spec fn Survey.are_the_clusters(self, clusters: [Cluster]) -> Bool {
  @may_count(clusters)
    and (every unit: Unit {
      if @is_counted_hit(unit) or @starting_sample.has(unit) { is_in_a_cluster(clusters, unit) }
    })
    and every cluster in clusters { @is_whole(cluster.units) and @has_its_total(cluster) }
}

spec fn is_in_a_cluster(clusters: [Cluster], unit: Unit) -> Bool {
  any cluster in clusters { cluster.units.has(unit) }
}

// A cluster begins with a starting unit. It's that unit alone if it's below the threshold, and
// otherwise the whole of its patch.
pub spec fn Survey.is_whole(self, units: [Unit]) -> Bool {
  start = units.first() else return false
  @starting_sample.has(start) and if @is_hit(start) { @is_patch(units) } else { units.size == 1 }
}

// The units are connected hits, and no other hit borders them.
pub spec fn Survey.is_patch(self, units: [Unit]) -> Bool {
  spreads_from_first(@layout, units) and every unit in units {
    @is_hit(unit) and every other: Unit {
      if @is_hit(other) and @layout.borders(unit, other) { units.has(other) }
    }
  }
}

// Each of the cluster's units has a value, and its total is their sum, rounded once.
pub spec fn Survey.has_its_total(self, cluster: Cluster) -> Bool {
  (every unit in cluster.units { @value_of(unit) is not none })
    and identical(
      cluster.total,
      math.exact_sum(cluster.units.map(unit => @value_of(unit) else 0.0)),
    )
}

// An estimate has only starting units and hits that aren't cut off, and has none twice.
pub spec fn Survey.may_count(self, clusters: [Cluster]) -> Bool {
  every at, cluster in clusters {
    has_no_repeats(cluster.units) and every unit in cluster.units {
      (@is_counted_hit(unit) or @starting_sample.has(unit))
        and every earlier in 0..at { not clusters[earlier].units.has(unit) }
    }
  }
}
