// Codes one pixel, by the cheapest means that gets it right.
import ./canvas { View }
import ./clues { Earlier }
import ./forecast { Forecaster, Progress }
import ./picture { Pixel, Side, alpha, blue, green, red, sample }
import ./range_coder { Coder }
import ./recall { Recall }

pub type Model { alphas: Recall, colors: Recall, forecasters: List<Forecaster> }
  claim @colors.width() == @alphas.width() and @forecasters.size == 4
  claim every forecaster in @forecasters { forecaster.width() == @alphas.width() }

pub spec fn Model.width(self) -> Int { @alphas.width() }

pub fn Model.new(width: Side, height: Side) -> Model {
  claim result.width() == width

  Model {
    alphas: Recall(:alpha, width, height),
    colors: Recall(:color, width, height),
    forecasters: List.filled_by(4, channel => Forecaster(channel, width)),
  }
}

// Codes `actual` and returns it. A decoder ignores `actual`, and returns the pixel that it reads.
pub fn Model.code<C: Coder>(edit self, edit coder: C, actual: Pixel, view: View) -> Pixel {
  proved require view.x < @width()
  claim never panics
  claim @width() == (old self).width()

  shown = @alphas.code(edit coder, actual, view, 0, (edit same) => {
    var progress = Progress { earlier: Earlier {} }
    @forecasters[alpha].code(edit same, actual, view, edit progress)
    progress.earlier.known
  })

  opacity = sample(shown, alpha)
  color = @colors.code(edit coder, actual, view, opacity, (edit same) => {
    var progress = Progress { earlier: Earlier { known: shown } }
    progress.earlier.steps[alpha] =
      F32(opacity) - F32(Int(sample(view.own.left, alpha)) + sample(view.own.above, alpha)) * 0.5
    filled = clues.without_holes(view)
    for channel in [green, red, blue] {
      @forecasters[channel].code(edit same, actual, filled, edit progress)
    }

    progress.earlier.known ^ shown
  })

  shown | color
}
