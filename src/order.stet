// The six orders in which a move file's three turns can be made.
import extra/space { EulerOrder }

// Which turn is made first, second and last, about the world's fixed axes. The library names an
// order by axes that move with the camera, which is the same three turns in reverse. An order is
// cyclic if it follows x, y, z, x.
pub table Order | about_moving_axes: EulerOrder | is_cyclic: Bool {
  xyz           | :zyx                          | true
  xzy           | :yzx                          | false
  yxz           | :zxy                          | false
  yzx           | :xzy                          | true
  zxy           | :yxz                          | true
  zyx           | :xyz                          | false
}
