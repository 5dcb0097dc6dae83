// What earlier versions of the page saved. Workshop's `upgrade` reads it.
import json { Json }
import ./assessment { Request }
import ./billets { Favorite }
import ./defaults
import ./stock { Stock }

// A workshop from before there were instruments.
pub data WorkshopV1 {
  stock: Stock = Stock(),
  favorite: Favorite = Favorite {},
  request: Request = defaults.request,
}

pub WorkshopV1 is Json
