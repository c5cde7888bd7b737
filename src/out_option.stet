// Limits the value of --out. It goes by the name alone, and not by where a link leads.
import cli

const other_formats: List<Text> = [
  ".png", ".jpg", ".jpeg", ".gif", ".bmp", ".tif", ".tiff", ".webp", ".ppm", ".pdf",
]

pub type PictureFile = cli.File
  where not names_other_format(it.path().display()),
    "the picture is SVG, so give it a name that ends in .svg"

fn names_other_format(name: Str) -> Bool {
  other_formats.any(ending => name.lower_ascii().ends_with(ending))
}
