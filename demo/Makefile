# A pretend build that takes about half a minute. With FAIL=checker, that task fails.
# Run it by build.sh, which says when it begins and ends.
TASKS := $(shell sed -n 's/^\([^\#][^ ]*\):.*/\1/p' tasks.txt)
.PHONY: all $(TASKS)

all: $(TASKS)
include tasks.txt

$(TASKS):
	@sh step.sh $@ sh pretend.sh $@
