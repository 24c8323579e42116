# Clearing Patches for Release

An HTTP service that interviews consultants about who wrote and owns each code change, and works out
which changes can be offered to a public project.
