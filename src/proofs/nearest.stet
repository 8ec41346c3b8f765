part of ideal

// Each field is the dot product of the two vectors that its letters name. The arcs are from d.
spec data Products { aa: Int, bb: Int, ab: Int, da: Int, db: Int }

spec fn products(d: Vector, a: Vector, b: Vector) -> Products {
  Products {
    aa: a.length_squared(),
    bb: b.length_squared(),
    ab: a.dot(b),
    da: d.dot(a),
    db: d.dot(b),
  }
}

spec fn Products.swapped(self) -> Products {
  Products { aa: @bb, bb: @aa, ab: @ab, da: @db, db: @da }
}

// This is the square of the length of a × b.
spec fn Products.area(self) -> Int { @aa * @bb - @ab * @ab }

spec fn Products.is_sound(self) -> Bool { @aa > 0 and @bb > 0 and @area() >= 0 }

// The blend that points along d's shadow on the plane of a and b.
spec fn Products.shadow(self) -> Blend {
  Blend { of_a: @da * @bb - @db * @ab, of_b: @db * @aa - @da * @ab }
}

// A blend's dot product with d, and with itself.
spec fn Products.along(self, blend: Blend) -> Int { blend.of_a * @da + blend.of_b * @db }

spec fn Products.size(self, blend: Blend) -> Int {
  blend.of_a * blend.of_a * @aa + 2 * blend.of_a * blend.of_b * @ab + blend.of_b * blend.of_b * @bb
}

spec fn Blend.swapped(self) -> Blend { Blend { of_a: @of_b, of_b: @of_a } }

// Every arc from d has the square of its length, dd, in its denominator.
spec fn scaled_arc(adjacent_squared: Int, dd: Int, size: Int) -> Arc {
  Arc { adjacent_squared, hypotenuse_squared: dd * size }
}

proof fn scaled_order(dd: Int, top: Int, bottom: Int, other_top: Int, other_bottom: Int) {
  require dd > 0

  claim scaled_arc(top, dd, bottom).is_below(scaled_arc(other_top, dd, other_bottom))
    == (top * other_bottom > other_top * bottom)
}

proof fn blend_by_products(d: Vector, a: Vector, b: Vector, blend: Blend) {
  spec p = products(d, a, b)

  claim blend.of(a, b).length_squared() == p.size(blend)
  claim d.arc_to(blend.of(a, b))
    == scaled_arc(signed_square(p.along(blend)), d.length_squared(), p.size(blend))
}

proof fn plane_by_products(d: Vector, a: Vector, b: Vector) {
  spec p = products(d, a, b)

  claim d.angle_to_plane(a.cross(b)).arc()
    == scaled_arc(p.along(p.shadow()), d.length_squared(), p.area())
  claim p.area() >= 0 and p.along(p.shadow()) <= d.length_squared() * p.area()
  claim d.falls_between(a, b) == (p.shadow().of_a > 0 and p.shadow().of_b > 0)

  lagrange_identity(a, b)
}

proof fn shadow_is_nearest(p: Products, blend: Blend) {
  require p.is_sound()

  claim signed_square(p.along(blend)) * p.area() <= p.along(p.shadow()) * p.size(blend)

  gap = blend.of_a * p.shadow().of_b - blend.of_b * p.shadow().of_a
  prove p.along(p.shadow()) * p.size(blend) - p.along(blend) * p.along(blend) * p.area()
    == gap * gap
}

proof fn shadow_has_length(p: Products, dd: Int) {
  require p.is_sound(), p.shadow().of_b > 0, p.along(p.shadow()) <= dd * p.area()

  claim p.along(p.shadow()) > 0 and p.area() > 0
  claim p.size(p.shadow()) == p.area() * p.along(p.shadow())

  prove p.along(p.shadow()) * p.aa == p.da * p.da * p.area() + p.shadow().of_b * p.shadow().of_b
}

proof fn nearest_is_reached(d: Vector, a: Vector, b: Vector) {
  require d.length_squared() > 0, a.length_squared() > 0, b.length_squared() > 0

  claim d.arc_to_segment(a, b).is_valid()
  claim any blend: Blend {
    blend.is_on(a, b) and not d.arc_to_segment(a, b).is_below(d.arc_to(blend.of(a, b)))
  }

  (p, dd) = (products(d, a, b), d.length_squared())
  if d.falls_between(a, b) {
    plane_by_products(d, a, b)
    shadow_has_length(p, dd)
    blend_by_products(d, a, b, p.shadow())
    along = p.along(p.shadow())
    scaled_order(dd, along, p.area(), signed_square(along), p.size(p.shadow()))
    prove p.shadow().is_on(a, b)
    prove not d.arc_to_segment(a, b).is_below(d.arc_to(p.shadow().of(a, b)))
  } else {
    arc_is_valid(d, a)
    arc_is_valid(d, b)
    end = if d.arc_to(b).is_below(d.arc_to(a)) {
      Blend { of_a: 0, of_b: 1 }
    } else {
      Blend { of_a: 1, of_b: 0 }
    }

    prove end.is_on(a, b) and d.arc_to(end.of(a, b)) == d.arc_to_segment(a, b)
    prove not d.arc_to_segment(a, b).is_below(d.arc_to(end.of(a, b)))
  }
}

proof fn none_is_nearer(d: Vector, a: Vector, b: Vector, blend: Blend) {
  require d.length_squared() > 0, a.length_squared() > 0, b.length_squared() > 0, blend.is_on(a, b)

  claim not d.arc_to(blend.of(a, b)).is_below(d.arc_to_segment(a, b))

  (p, dd, seen) = (products(d, a, b), d.length_squared(), d.arc_to(blend.of(a, b)))
  plane_by_products(d, a, b)
  blend_by_products(d, a, b, blend)
  if d.falls_between(a, b) {
    shadow_is_nearest(p, blend)
    scaled_order(dd, signed_square(p.along(blend)), p.size(blend), p.along(p.shadow()), p.area())
  } else {
    an_end_is_nearest(p, blend)
    scaled_order(dd, signed_square(p.along(blend)), p.size(blend), signed_square(p.da), p.aa)
    scaled_order(dd, signed_square(p.along(blend)), p.size(blend), signed_square(p.db), p.bb)
    arc_is_valid(d, a)
    arcs_are_ordered(seen, d.arc_to(a), d.arc_to(b))
  }
}

proof fn an_end_is_nearest(p: Products, blend: Blend) {
  require p.is_sound(), blend.of_a >= 0, blend.of_b >= 0, p.size(blend) > 0
  require p.shadow().of_a <= 0 or p.shadow().of_b <= 0

  claim signed_square(p.along(blend)) * p.aa <= signed_square(p.da) * p.size(blend)
    or signed_square(p.along(blend)) * p.bb <= signed_square(p.db) * p.size(blend)

  // The cases come in pairs, with a and b swapped. The middle two can't happen.
  if p.da >= 0 and p.shadow().of_b <= 0 {
    acute_end_is_nearest(p, blend)
  } else if p.db >= 0 and p.shadow().of_a <= 0 {
    acute_end_is_nearest(p.swapped(), blend.swapped())
  } else if p.da > 0 {
    shadow_leans_to_acute_end(p.swapped())
  } else if p.db > 0 {
    shadow_leans_to_acute_end(p)
  } else if p.da * p.da * p.bb <= p.db * p.db * p.aa {
    obtuse_end_is_nearest(p, blend)
  } else {
    obtuse_end_is_nearest(p.swapped(), blend.swapped())
  }
}

proof fn acute_end_is_nearest(p: Products, blend: Blend) {
  require p.is_sound(), blend.of_b >= 0, p.size(blend) > 0, p.da >= 0, p.shadow().of_b <= 0

  claim signed_square(p.along(blend)) * p.aa <= signed_square(p.da) * p.size(blend)

  along_a = blend.of_a * p.aa + blend.of_b * p.ab
  bounded_by_way_of_a(p.along(blend), along_a, p.size(blend), p.da, p.aa)
}

proof fn bounded_by_way_of_a(dp: Int, ap: Int, pp: Int, da: Int, aa: Int) {
  require aa > 0, pp > 0, da >= 0, dp * aa <= da * ap, ap * ap <= pp * aa

  claim signed_square(dp) * aa <= signed_square(da) * pp

  if dp > 0 { prove (dp * aa) * (dp * aa) <= da * da * (ap * ap) }
}

proof fn shadow_leans_to_acute_end(p: Products) {
  require p.is_sound(), p.da <= 0, p.db > 0

  claim p.shadow().of_b > 0 or p.shadow().of_a <= 0

  prove p.shadow().of_a * p.aa + p.shadow().of_b * p.ab == p.da * p.area()
}

proof fn obtuse_end_is_nearest(p: Products, blend: Blend) {
  require p.is_sound(), blend.of_a >= 0, blend.of_b >= 0, p.da <= 0, p.db <= 0
  require p.da * p.da * p.bb <= p.db * p.db * p.aa

  claim signed_square(p.along(blend)) * p.aa <= signed_square(p.da) * p.size(blend)

  gap = p.db * p.db * p.aa - p.da * p.da * p.bb
  prove (p.db * p.aa) * (p.db * p.aa) - (p.da * p.ab) * (p.da * p.ab)
    == p.aa * gap + p.da * p.da * p.area()
  signed_square_keeps_order(p.da * p.ab, p.db * p.aa)
  prove p.shadow().of_b <= 0
  prove p.along(blend) * p.along(blend) * p.aa - p.da * p.da * p.size(blend)
    == 2 * (blend.of_a * blend.of_b) * (p.da * p.shadow().of_b) + blend.of_b * blend.of_b * gap
}
