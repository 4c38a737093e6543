// Choosing a painting's photo.
import browser
import calls
import icons { Icon }
import messages { translate }
import uploads
import ../../src/photos

const longest_side = 1_200.0

pub view PhotoUpload(painting_id: Text, has_photo: Bool) {
  <uploads.FileButton
    class="ghost"
    accept="image/*"
    multiple={false}
    on.files={for file in value { upload(file, painting_id) }}
  >
    <Icon name={icons.camera}/>
    if has_photo {
      {translate("Change the photo")}
    } else {
      {translate("Add a photo, so that others can recognize it")}
    }
  </uploads.FileButton>
  <uploads.UploadList group={painting_id}/>
}

action upload(file: File, painting_id: Text) {
  queue if running

  _ = await uploads.send(file, () => {
    small = await shrink(file) catch _ {
      fail calls.invalid(translate("That file isn't a picture."))
    }

    await Server.photos.set(painting_id, small)
  }, group: painting_id)
}

// Redrawing a photo makes it quick to send on a slow line, and drops its record of where it was
// taken.
fn shrink(file: File) -> File {
  bytes = await Files.read_bytes(file) else []
  bitmap = await window.create_image_bitmap(Blob([Uint8Array(bytes)]))
  scale = min(1.0, longest_side / F64(max(bitmap.width, bitmap.height)))
  (width, height) = (scaled(bitmap.width, scale), scaled(bitmap.height, scale))
  canvas = OffscreenCanvas(width, height)
  pen = canvas.get_context("2d") else panic("a new canvas has a 2D context")
  pen.image_smoothing_quality = :high
  pen.draw_image(bitmap, 0, 0, F64(width), F64(height))
  jpeg = await canvas.convert_to_blob(type: "image/jpeg", quality: 0.8)
  Files.from_bytes("photo.jpg", "image/jpeg", (await jpeg.array_buffer()).list())
}

fn scaled(pixels: Int, scale: F64) -> Int {
  (F64(pixels) * scale).round().to_int_clamped(1, max(1, pixels))
}
