// The routes for the recoverable area.
import json { Json }
import ./archive { Retirement, Stamp }

pub data RetirementView {
  id: Text,
  folder: Text,
  kept: Text,
  files: Int,
  rescued: Int,
  retired: Stamp,
}

pub RetirementView is Json

pub fn RetirementView.new(id: Str, retirement: Retirement) -> RetirementView {
  Retirement { folder, kept, files, rescued, retired } = retirement
  RetirementView { id, folder, kept, files, rescued, retired }
}
