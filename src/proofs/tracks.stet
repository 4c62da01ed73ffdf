// Why the edges that run along one another are all on one track.
part of tracks
