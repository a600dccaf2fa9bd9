# Notes

## Open questions
- SPEC.md says that conflicts are explained, but not whether a grammar that has them is still
  packed. Here it isn't, since a lathe shouldn't guess what a job means. Precedence declarations
  are the way to settle a conflict on purpose.

## Rules that always hold
1. The controller accepts a job from the image exactly when the full tables accept it, and with the
   same parse.
2. A bad job is stopped at the same token by the image and by the full tables.
3. The tables accept the jobs that the grammar describes and no others, apart from those that its
   precedence declarations rule out.
4. No conflict is settled silently. Either a precedence declaration settles it, or it's explained
   and no image is written.
5. An image that's cut short, or that fails its checksum, is refused before any of a job is read.
6. No image and no job can crash the controller, or make it run forever.
