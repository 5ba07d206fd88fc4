// Paints a scrolling sound picture into a circular pixel buffer, and folds the silences between bat
// calls into narrow gaps.

pub module

import ./scale

pub type Count = scale.Count

pub type Band = scale.Band
