# Each task, and then its prerequisites. The Makefile includes this file.
configure:
codegen: configure
parser: codegen
checker: codegen
optimizer: codegen
runtime: configure
stdlib: configure
docs:
lint:
link: parser checker optimizer runtime stdlib
unit-tests: link
smoke-tests: link
package: unit-tests smoke-tests docs lint
