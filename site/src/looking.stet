// What the visitor is looking at.
import ./captions
import ./pictures
import ./river { Place }
import ./scene

pub var place: Place = :resting(:footbridge)

pub live picture = pictures.find(scene.gallery, @place)
pub live sight = captions.sight(@picture, scene.journeys)

pub fn visit(chosen: Place) { @place = chosen }
