// Words on a canvas can't be read back from its pixels, so they go through a port, where a test can
// read them.
import browser

pub port Lettering {
  write(context: CanvasRenderingContext2D, words: Str, x: F64, y: F64)
}

pub data PaintedLettering {}

pub PaintedLettering is Lettering {
  fn write(self, context: CanvasRenderingContext2D, words: Str, x: F64, y: F64) {
    context.fill_text(words, x, y)
  }
}
