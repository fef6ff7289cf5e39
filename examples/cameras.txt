relation contains
category Bundle
category Body
category Lens
category Zoom is Lens
category Gift
exclusive Bundle, Lens
category _HasLens means Bundle and contains some Lens
category CameraKit means _HasLens and contains some Body
category カメラセット means Bundle and contains some Body and contains some Lens
category TravelSet is Gift and Bundle and contains some Body and contains some Zoom
category KitLens is Lens and CameraKit
