// One of the player's own courtyards, as it's saved.
import json { Json }
import ./design { Design }

pub data Draft { started: Moment, design: Design = Design {} }
pub Draft is Json
