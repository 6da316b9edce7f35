// A piece's photo, and the button that takes one.
import icons { Icon }
import uploads
import extra/zoomable { Zoomable }
import ../../src/access { PieceRef }
import ../../src/photos
import ../../src/worksheet { ShownPiece }

// This is outside the view, so that an upload goes on after the dialog is closed.
action upload(ref: PieceRef, replaces: Text?, file: File) {
  overlap if running

  _ = await uploads.send(
    file,
    () => await Server.photos.set(ref.car_id, ref.number, replaces, file),
    group: upload_group(ref),
  )
}

fn upload_group(ref: PieceRef) -> Text { "{ref.car_id}/{ref.number}" }

pub view PiecePhoto(piece: ShownPiece, may_change: Bool) {
  live ref = piece.ref

  fn choose(files: List<File>) {
    if files.first() is some(file) { upload(@ref, piece.photo_id, file) }
  }

  if piece.photo_id is some(id) {
    <Zoomable label="Photo" class="photo">
      // The id only makes the browser fetch a photo that has been replaced.
      <img src="/photos/{@ref.car_id}/{@ref.number}?id={id}" alt="{piece.details.name}, as it was"/>
    </Zoomable>
  }
  if may_change {
    <uploads.DropZone on.files={choose(value)}>
      <uploads.FileButton accept="image/*" multiple={false} on.files={choose(value)}>
        <Icon name={icons.camera}/>
        if piece.photo_id is none { "Add a photo" } else { "Replace the photo" }
      </uploads.FileButton>
      <uploads.UploadList group={upload_group(@ref)}/>
    </uploads.DropZone>
  }
}
