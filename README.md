# batview
Paints a scrolling sound picture into a circular pixel buffer, and folds the silences between bat calls into narrow gaps.
