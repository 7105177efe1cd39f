// Saves the photograph that's on the page as a picture file.
import browser
import ./photo { print_height, print_width }

// The picture has twice as many pixels each way as the drawing has units, so its labels are sharp.
const scale = 2

// Returns false if the browser couldn't make the picture.
pub fn save_photo(file_name: Text) -> Bool {
  drawing = document.get_element_by_id("photo") else return false
  source = Blob([XMLSerializer().serialize_to_string(drawing)], type: "image/svg+xml")

  // An SVG's address needs this opt-out, since an SVG can hold a script. This one is our own
  // drawing, in which the player's name is only text, and it's only ever loaded as an image.
  address = URL.any_create_object_url(source)
  image = Image()
  image.src = address
  await image.decode() catch _ { return false }

  canvas = OffscreenCanvas(scale * print_width, scale * print_height)
  pen = canvas.get_context("2d") else return false
  pen.draw_image(image, 0, 0, scale * print_width, scale * print_height)
  URL.revoke_object_url(address)
  picture = await canvas.convert_to_blob() catch _ { return false }
  Files.download(File([picture], file_name, type: "image/png"))
  true
}
