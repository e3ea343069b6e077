# A pretend build that takes about half a minute. With FAIL=checker, that task fails.
TASKS := $(shell sed -n 's/^\([^\#][^ ]*\):.*/\1/p' tasks.txt)
.PHONY: all $(TASKS)

# Each build begins a new file of events.
$(shell : > events.log)

all: $(TASKS)
include tasks.txt

$(TASKS):
	@sh step.sh $@ sh pretend.sh $@
