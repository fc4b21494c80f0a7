// The positions on either side of `at`, in a list whose ends are joined.

pub fn preceding(at: Size, size: Size) -> Size {
  require at < size

  if at == 0 { size - 1 } else { at - 1 }
}

pub fn following(at: Size, size: Size) -> Size {
  require at < size

  if at == size - 1 { 0 } else { at + 1 }
}
