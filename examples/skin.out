Used 8 of 16 slots, which is the fewest possible.
Removed debug, which nobody reads.
Merged decal_uv = uv.

producer skin
  basis[0]    slot[1].xyz   smooth
  basis[1]    slot[2].xyz   smooth
  basis[2]    slot[3].xyz   smooth
  color       slot[0].xyzw  smooth
  decal_uv    slot[5].xy    smooth
  depth       slot[6].x     noperspective
  normal      slot[4].xyz   smooth
  object      slot[7].x     flat
  uv          slot[5].xy    smooth
  weights[i]  slot[1+i].w   smooth

consumer lit
  basis[0]    slot[1].xyz   smooth
  basis[1]    slot[2].xyz   smooth
  basis[2]    slot[3].xyz   smooth
  color       slot[0].xyzw  smooth
  normal      slot[4].xyz   smooth
  uv          slot[5].xy    smooth
  weights[i]  slot[1+i].w   smooth

consumer outline
  decal_uv    slot[5].xy    smooth
  depth       slot[6].x     noperspective
  object      slot[7].x     flat
