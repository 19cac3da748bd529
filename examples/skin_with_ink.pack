# The stages of skin.pack, with one more value, ink.
producer skin
  out color     vec4
  out normal    vec3
  out uv        vec2
  out decal_uv  vec2
  out basis     mat3
  out weights   float[4]
  out depth     float     noperspective
  out object    uint      flat
  out debug     vec4
  out ink       vec4
  same uv decal_uv

consumer lit
  in color      vec4
  in normal     vec3
  in uv         vec2
  in basis      mat3
  in weights    float[4]  indexed

consumer outline
  in decal_uv   vec2
  in depth      float     noperspective
  in object     uint      flat
  in ink        vec4
