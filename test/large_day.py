"""The largest day that the quotas allow, for the scripts that check its sorting against the truth."""
from built_server import JPEG, all_photos, call, create, each, stamp, timed, upload

ANIMALS, VISITS, CAMERAS, PHOTOS = 500, 2_000, 50, 10_000
VISIT_SECONDS = 20


class LargeDay:
    """One animal is in the yard at a time, and each camera's clock has an error of its own."""

    def __init__(self, rng, log_error_ms=0):
        """Adds the animals, the cameras and a log whose times are up to `log_error_ms` off."""
        self.rng = rng
        self.id = create("/days", {"name": "The big one"})
        self.path = f"/days/{self.id}"
        self.animals = each(lambda i: create("/animals", {"name": f"Pet {i}"}), range(ANIMALS))
        self.order = rng.sample(self.animals * (VISITS // ANIMALS), VISITS)

        slips = [rng.randint(-log_error_ms, log_error_ms) / 1000 for _ in range(VISITS + 1)]
        logged = [stamp(i * VISIT_SECONDS + slip) + "Z" for i, slip in enumerate(slips)]
        visits = [{"animal": self.order[i], "entered_at": logged[i], "left_at": logged[i + 1]} for i in range(VISITS)]
        each(lambda visit: create(f"{self.path}/visits", visit), rng.sample(visits, VISITS))

        self.cameras = [create(f"{self.path}/cameras", {"name": f"Camera {i}"}) for i in range(CAMERAS)]
        self.errors = [rng.randint(-(10**8), 10**8) for _ in self.cameras]

    def take_pictures(self, camera_of, first_file=JPEG + b"0"):
        """Uploads the day's pictures. Picture i is from camera `camera_of(i)`, at a random moment."""
        self.shots = [(camera_of(i), self.rng.randrange(VISITS * VISIT_SECONDS)) for i in range(PHOTOS)]
        self.first_file = first_file
        self.photos = self.upload_all(201)
        self.truth = {photo: self.order[at // VISIT_SECONDS] for photo, (_, at) in zip(self.photos, self.shots)}

    def upload_all(self, status):
        def send(i):
            camera, at = self.shots[i]
            file = self.first_file if i == 0 else JPEG + b"%d" % i
            return upload(self.cameras[camera], stamp(at + self.errors[camera]), file, status=status)

        return each(send, range(PHOTOS))

    def identify(self, photos):
        each(lambda photo: call("PUT", f"/photos/{photo}/identification", {"animals": [self.truth[photo]]}), photos)

    def review(self, photos):
        each(lambda photo: call("PUT", f"/photos/{photo}/review", {"animals": [self.truth[photo]]}, 204), photos)

    def reports(self):
        return timed("the cameras", "GET", f"{self.path}/cameras")["cameras"]

    def tally(self):
        return timed("the tally", "GET", self.path)["photos"]

    def check_clocks(self):
        """Each camera's real offset is among those that fit."""
        for report, error in zip(self.reports(), self.errors, strict=True):
            assert any(span["min_ms"] <= -1000 * error <= span["max_ms"] for span in report["offsets"])

    def check_pictures(self):
        """Each picture has its real animal, at least as a candidate. Returns the doubtful ones."""
        found = list(all_photos(self.id))
        assert len(found) == PHOTOS
        for photo in found:
            if photo["status"] == "doubtful":
                assert self.truth[photo["id"]] in photo["candidates"], photo
            else:
                assert photo["animals"] == [self.truth[photo["id"]]], photo
        return [photo["id"] for photo in found if photo["status"] == "doubtful"]
