// Multicast for lighting, sound and picture feeds, over a simulated tree of switches. A feed only
// goes where it's wanted, and a request that would overload a cable either puts less important
// subscriptions on hold or is refused.
//
// Start from Network, whose methods are in src/network.stet.

pub module

import ./src/bandwidth
import ./src/fabric
import ./src/forwarding
import ./src/network
import ./src/ports
import ./src/priorities
import ./src/service
import ./src/sources
import ./src/tree

pub type Network = network.Network

// Wiring
pub type Switch = tree.Switch
pub type Device = tree.Device
pub type Link = tree.Link
pub type Rate = bandwidth.Rate
pub type Load = bandwidth.Load

// Subscriptions
pub type Group = forwarding.Group
pub type Feed = forwarding.Feed
pub type Sources = sources.Sources
pub type Subscription = forwarding.Subscription

// Priorities
pub type Priority = priorities.Priority
pub type Standing = priorities.Standing
pub type Changes = priorities.Changes

// Forwarding
pub type Port = ports.Port
pub type PortMask = ports.PortMask
pub type Delivery = service.Delivery

// Failures
pub type CableFull = fabric.CableFull
pub type NoFreePort = tree.NoFreePort
