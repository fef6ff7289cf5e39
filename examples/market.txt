# A corner of a flea market's catalog.

# How a listing relates to its parts.
relation contains
relation has_built_in
relation made_of
transitive contains
has_built_in implies contains
has_built_in then made_of implies made_of

# Broader kinds.
category Listing
category Bundle is Listing
category SingleItem is Listing
category CameraBody is SingleItem
category MirrorlessBody is CameraBody
category Lens is SingleItem
category ZoomLens is Lens
category Leather
exclusive Bundle, SingleItem
exclusive CameraBody, Lens

# Categories that are defined by their meaning.
category CameraKit means Bundle and contains some CameraBody and contains some Lens
category カメラセット means contains some Lens and contains some CameraBody and Bundle
category MirrorlessKit means Bundle and contains some MirrorlessBody and contains some Lens
category ZoomKit means CameraKit and contains some ZoomLens
category LeatherGoods means Listing and made_of some Leather

# Categories that editors only described.
category LensPouch is SingleItem and has_built_in some (Listing and made_of some Leather)
category TravelSet is Bundle and contains some MirrorlessBody and contains some ZoomLens

# Two mistakes.
category KitLens is Lens and CameraKit
category "Kit lens lot" is Bundle and contains some KitLens
