producer rig
  out bones  mat2x3[2]
  out tint   vec3       split

consumer paint
  in bones   mat2x3[2]  indexed
  in tint    vec3
