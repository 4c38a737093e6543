// A painting's picture, on a patch of wall.
import extra/zoomable { Zoomable }

// Its title is always beside it, so the photo needs no other description.
pub view Picture(id: Str, photo_version: Int?, ...div) {
  <div class="picture" ...>
    if photo_version is some(version) {
      <img src="/photos/{id}?v={version}" alt="" loading="lazy"/>
    } else {
      <Sketch id={id}/>
    }
  </div>
}

pub view LargePicture(id: Str, photo_version: Int?, title: Str) {
  if photo_version is some(version) {
    <div class="close-up">
      <Zoomable label={title} fills={true}><img src="/photos/{id}?v={version}" alt=""/></Zoomable>
    </div>
  } else {
    <Picture id={id} photo_version={none}/>
  }
}

// Hills and a sun in a single color, which nobody will take for the painting itself. Each work gets
// its own, so that it's easier to pick out of a list.
view Sketch(id: Str) {
  live seed = id.bytes.sum(byte => Int(byte))

  <svg class="sketch hue-{@seed % 6 + 1}" viewBox="0 0 80 60" aria-hidden="true">
    <circle cx={16 + @seed % 7 * 8} cy={14 + @seed % 3 * 3} r="7"/>
    <path d="M0 42 Q{12 + @seed % 5 * 4} 16 40 36 T80 {26 + @seed % 4 * 4} V60 H0Z"/>
    <path d="M0 50 Q{30 + @seed % 11 * 3} 36 80 52 V60 H0Z"/>
  </svg>
}
