// Codes one pixel, by the cheapest means that gets it right.
import ./canvas { View }
import ./forecast { Forecaster }
import ./picture { Pixel, Side, alpha, blue, green, red, sample }
import ./range_coder { Coder }
import ./recall { Recall }

pub type Model { alphas: Recall, colors: Recall, forecasters: List<Forecaster> }

pub fn Model.new(width: Side, height: Side) -> Model {
  Model {
    alphas: Recall(:alpha, width, height),
    colors: Recall(:color, width, height),
    forecasters: List.filled_by(4, channel => Forecaster(channel, width)),
  }
}

// Codes `actual` and returns it. A decoder ignores `actual`, and returns the pixel that it reads.
pub fn Model.code<C: Coder>(edit self, edit coder: C, actual: Pixel, view: View) -> Pixel {
  shown = @alphas.code(edit coder, actual, view, 0, (edit same) => {
    @forecasters[alpha].code(edit same, actual, view)
  })

  color = @colors.code(edit coder, actual, view, sample(shown, alpha), (edit same) => {
    var known: Pixel = 0
    for channel in [green, red, blue] {
      known |= @forecasters[channel].code(edit same, actual, view)
    }

    known
  })

  shown | color
}
